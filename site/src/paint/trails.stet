// The dots that the lamp leaves behind each bowl.
import browser
import /site/src/bowls { Bowl }
import /site/src/glide { Bump, Glide, Leg, Trail, halt_time, last_flash }
import /site/src/pace { Pace, mark_arm }
import /site/src/plane { Point, bowl_radius, point }
import /site/src/tags { Tag }
import ./pen { Pen, serif }

// Paints as much of the trails as there is at `time`.
pub fn paint_trails(pen: Pen, glide: Glide, time: F64) {
  moved = Bowl.all.filter(bowl => has_moved(glide.path(bowl), time))
  for bowl in moved { paint_starting_place(pen, bowl, glide.path(bowl)[0].from) }
  for bowl in moved {
    for leg in 0..glide.path(bowl).size { paint_trail(pen, glide, glide.trail(bowl, leg), time) }
  }
}

fn has_moved(path: [Leg], time: F64) -> Bool {
  path.any(leg => leg.start <= min(time, F64(last_flash)) and not leg.velocity.is_still())
}

fn paint_starting_place(pen: Pen, bowl: Bowl, place: Point) {
  pen.layer(0.1, () => pen.disc(place, bowl_radius, bowl.color))
  pen.layer(0.35, () => pen.ring(place, bowl_radius, bowl.color, pen.pixel))
  pen.layer(0.75, () => {
    pen.write(
      bowl.initial,
      place - point(0.0, 27.0),
      max(20.0, 9.0 * pen.pixel),
      bowl.color,
      font: serif,
    )
  })
}

// A slow bowl's dots are smaller, so that they stay apart. One that has stopped dead leaves all of
// its dots in one place, where there's nothing to count.
fn dot_radius(leg: Leg, pixel: F64) -> F64 {
  (usual, gap) = (max(5.2, 2.2 * pixel), leg.velocity.step().length())
  if gap < 0.5 { usual } else { min(usual, max(0.32 * gap, pixel)) }
}

// Dots change between solid and hollow at each turn, since a bowl often goes back over its trail.
pub fn paint_trail(pen: Pen, glide: Glide, trail: Trail, time: F64) {
  (bowl, leg) = (trail.bowl, glide.leg_of(trail))
  end = min(min(leg.end, time), F64(last_flash))
  if end < leg.start or leg.velocity.is_still() { return }
  pen.layer(0.4, () => pen.line(leg.from, leg.place_at(end), bowl.color, pen.pixel))
  is_hollow = (trail.leg % 2 == 0) != (bowl == glide.slide.bowl)
  radius = dot_radius(leg, pen.pixel)

  // A ring that's thinner than a pixel is too faint to count.
  hole = min(radius * 0.5, radius - pen.pixel)
  for flash in leg.first_dot()..=leg.last_dot() {
    if F64(flash) > time { break }
    dot = leg.place_at(F64(flash))
    pen.disc(dot, radius + 0.8 * pen.pixel, "rgb(4 24 32 / 0.7)")
    pen.disc(dot, radius, bowl.color)
    if is_hollow { pen.disc(dot, hole, "#0a3340") }
  }
}

// The dark edge keeps a mark in sight on a lid of its own color. Both edges are painted first,
// since a slow bowl's marks overlap.
pub fn paint_pace(pen: Pen, pace: Pace) {
  pen.layer(0.8, () => {
    pen.context.set_line_dash([2.0 * pen.pixel, 3.0 * pen.pixel])
    pen.line(pace.marks[0], pace.marks[1], pace.trail.bowl.color, pen.pixel)
  })

  width = mark_arm(pen.pixel) / 3.0
  for (color, edge) in [("#041820", pen.pixel), (pace.trail.bowl.color, 0.0)] {
    for mark in pace.marks {
      (from, to) = pace.bar_at(mark, pen.pixel)
      pen.line(from, to, color, width + 2.0 * edge)
    }
  }
}

// Outlines the two bowls where they were as they touched.
pub fn paint_meeting(pen: Pen, glide: Glide, bump: Bump) {
  for party in [bump.first, bump.second] {
    pen.layer(0.85, () => {
      pen.context.set_line_dash([5.0 * pen.pixel, 5.0 * pen.pixel])
      pen.ring(glide.after(party).from, bowl_radius, party.bowl.color, 1.5 * pen.pixel)
    })
  }

  pen.shaded_disc(glide.place_of(bump), 26.0, glide.place_of(bump), [
    (0.0, "rgb(255 240 190 / 0.9)"),
    (1.0, "rgb(255 240 190 / 0)"),
  ])
}

// The lines come first, so that none runs across a tag.
pub fn paint_tags(pen: Pen, tags: [Tag], chosen: Text?) {
  for tag in tags.filter(it => it.has_moved) {
    pen.line(tag.nearest_to(tag.contact), tag.contact, "rgb(4 24 32 / 0.45)", 2.5 * pen.pixel)
    pen.line(tag.nearest_to(tag.contact), tag.contact, "#ffe9b0", pen.pixel)
  }

  for tag in tags { paint_tag(pen, tag, tag.label == chosen) }
}

fn paint_tag(pen: Pen, tag: Tag, is_chosen: Bool) {
  corner = tag.center - tag.size / 2.0
  pen.context.begin_path()
  pen.context.round_rect(corner.x, corner.y, tag.size.x, tag.size.y, 4.0 * pen.pixel)
  pen.context.fill_style = if is_chosen { "#ffe9b0" } else { "rgb(4 24 32 / 0.8)" }
  pen.context.fill()
  pen.write(tag.label, tag.center, 11.0 * pen.pixel, if is_chosen { "#2b2320" } else { "#ffe9b0" })
}

const ripple_life = 7.0

// Rings spread from each bump, and are gone by the time the bowls halt.
pub fn paint_ripples(pen: Pen, glide: Glide, time: F64) {
  for bump in glide.bumps {
    life = min(ripple_life, halt_time - bump.time)
    age = (time - bump.time) / life
    if age < 0.0 or age >= 1.0 { continue }
    for lag in [1.0, 0.7, 0.45] {
      radius = (20.0 + 150.0 * age.sqrt()) * lag
      pen.ring(glide.place_of(bump), radius, "rgb(215 255 250 / {0.5 * (1.0 - age) * lag})", 2.5)
    }
  }
}
