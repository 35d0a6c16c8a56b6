// The bowls, seen from above.
import browser
import math { tau }
import /site/src/bowls { Bowl }
import /site/src/plane { Point, bowl_radius, heading, point }
import ./pen { Pen, serif }

const lid_radius = bowl_radius - 6.0
const toward_lamp = point(-0.6, -0.8)

pub fn paint_shadow(pen: Pen, place: Point) {
  shadow = place - toward_lamp * 20.0
  pen.shaded_disc(shadow, bowl_radius * 1.35, shadow, [
    (0.5, "rgb(0 14 22 / 0.5)"), (1.0, "rgb(0 14 22 / 0)"),
  ])
  pen.ring(place, bowl_radius + 5.0, "rgb(200 250 245 / 0.2)", 2.0)
  pen.ring(place, bowl_radius + 14.0, "rgb(200 250 245 / 0.08)", 2.0)
}

pub fn paint_bowl(pen: Pen, bowl: Bowl, place: Point) {
  pen.disc(place, bowl_radius, bowl.color)
  pen.disc(place, bowl_radius, "rgb(25 10 10 / 0.42)")
  pen.ring(place, bowl_radius - 1.0, "#e9cf8f", 2.0)
}

pub fn paint_lid(pen: Pen, bowl: Bowl, place: Point) {
  pen.disc(place - toward_lamp * 2.0, lid_radius + 1.0, "rgb(0 0 0 / 0.35)")
  pen.disc(place, lid_radius, bowl.color)

  // Each lid has its own number of petals.
  petal_count = 6 + Int(bowl)
  for petal in 0..petal_count {
    center = place + heading(tau * F64(petal) / F64(petal_count)) * 23.0
    pen.ring(center, 13.0, "rgb(30 20 50 / 0.24)", 1.5)
  }

  pen.shaded_disc(place, lid_radius, place + toward_lamp * 20.0, [
    (0.0, "rgb(255 255 255 / 0.55)"),
    (0.5, "rgb(255 255 255 / 0)"),
    (1.0, "rgb(20 10 30 / 0.3)"),
  ])
  knob_radius = max(18.0, 8.0 * pen.pixel)
  pen.disc(place - toward_lamp * 3.0, knob_radius + 1.0, "rgb(0 0 0 / 0.28)")
  pen.disc(place, knob_radius, "#fffaf0")
  pen.ring(place, knob_radius, "#c9a45c", 1.6)
  pen.write(bowl.initial, place, knob_radius * 1.4, "#2b2320", font: serif)
}
