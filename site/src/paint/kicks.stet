// A close look at one bump. For each bowl, the kick is the arrow that turns its velocity before
// into its velocity after.
import browser
import /site/src/bowls { Bowl }
import /site/src/figures { Kick }
import /site/src/plane { Point, middle, point }
import ./pen { Pen }

pub const span = 340.0

// The room that each bowl's arrows have, on its half of the picture.
const room = point(132.0, 76.0)

// Ash's own color is too near the white of the other arrows, so its kick has one that no bowl has.
pub fn kick_color(bowl: Bowl) -> Literal {
  if bowl == :ash { "#19e0d2" } else { bowl.color }
}

fn low_corner(kick: Kick) -> Point { middle.min(kick.before).min(kick.after) }
fn high_corner(kick: Kick) -> Point { middle.max(kick.before).max(kick.after) }

fn extent_of(kick: Kick?) -> Point { kick.map(it => high_corner(it) - low_corner(it)) else middle }

// Both bowls are drawn to one scale, so that their kicks can be compared by eye. A bowl's half is
// left empty until its kick is known.
pub fn paint_kicks(pen: Pen, first: Kick?, second: Kick?) {
  size = extent_of(first).max(extent_of(second)).max(point(1.0, 1.0))
  scale = min(room.x / size.x, room.y / size.y)
  pen.line(point(0.0, -45.0), point(0.0, 45.0), "rgb(255 255 255 / 0.12)", 1.0)
  if first is some(kick) { paint_kick(pen, kick, point(-span / 4.0, 0.0), scale) }
  if second is some(kick) { paint_kick(pen, kick, point(span / 4.0, 0.0), scale) }
}

fn paint_kick(pen: Pen, kick: Kick, center: Point, scale: F64) {
  origin = center - low_corner(kick).mix(high_corner(kick), 0.5) * scale
  (before, after) = (origin + kick.before * scale, origin + kick.after * scale)

  // In a direct hit all three arrows lie on one line, so two of them are moved aside.
  across = (after - before).normalize_or_zero().perpendicular()
  height = across.dot(after - origin)
  aside = across * 10.0.copysign(height)
  back = if height.abs() < 8.0 { -aside } else { middle }
  pen.layer(0.6, () => {
    pen.context.set_line_dash([3.0, 4.0])
    if kick.before != middle { pen.arrow(origin + back, before + back, "#fff", 1.5) }
  })

  pen.arrow(origin, after, "#fff", 1.5)
  pen.disc(origin, 2.5, "#fff")
  pen.line(before + back, before + aside, "rgb(255 255 255 / 0.2)", 1.0)
  pen.line(after, after + aside, "rgb(255 255 255 / 0.2)", 1.0)
  pen.arrow(before + aside, after + aside, kick_color(kick.bowl), 3.0)
}
