// The bowls, seen from above.
import browser
import math { tau }
import /site/src/bowls { Bowl, Pearls }
import /site/src/lid_layout { lifted_lid_scale }
import /site/src/plane { Point, bowl_radius, count_offset, count_radius, heading, middle, point }
import ./pen { Pen, serif }

const lid_radius = bowl_radius - 6.0
pub const pearl_radius = 10.5
const toward_lamp = point(-0.6, -0.8)

pub fn paint_shadow(pen: Pen, place: Point) {
  shadow = place - toward_lamp * 20.0
  pen.shaded_disc(shadow, bowl_radius * 1.35, shadow, [
    (0.5, "rgb(0 14 22 / 0.5)"), (1.0, "rgb(0 14 22 / 0)"),
  ])
  pen.ring(place, bowl_radius + 5.0, "rgb(200 250 245 / 0.2)", 2.0)
  pen.ring(place, bowl_radius + 14.0, "rgb(200 250 245 / 0.08)", 2.0)
}

pub fn paint_bowl(pen: Pen, bowl: Bowl, place: Point) {
  pen.disc(place, bowl_radius, bowl.color)
  pen.disc(place, bowl_radius, "rgb(25 10 10 / 0.42)")
  pen.ring(place, bowl_radius - 1.0, "#e9cf8f", 2.0)
}

// `size` is 1 for a lid that's on its bowl.
fn paint_lid(pen: Pen, bowl: Bowl, center: Point, size: F64, knob_radius: F64) {
  pen.layer(1.0, () => {
    pen.context.translate(center.x, center.y)
    pen.context.scale(size, size)
    paint_glaze(pen, bowl, middle)
    paint_knob(pen, bowl, middle, knob_radius)
  })
}

fn paint_glaze(pen: Pen, bowl: Bowl, place: Point) {
  pen.disc(place - toward_lamp * 2.0, lid_radius + 1.0, "rgb(0 0 0 / 0.35)")
  pen.disc(place, lid_radius, bowl.color)

  // Each lid has its own number of petals.
  petal_count = 6 + Int(bowl)
  for petal in 0..petal_count {
    center = place + heading(tau * F64(petal) / F64(petal_count)) * 23.0
    pen.ring(center, 13.0, "rgb(30 20 50 / 0.24)", 1.5)
  }

  pen.shaded_disc(place, lid_radius, place + toward_lamp * 20.0, [
    (0.0, "rgb(255 255 255 / 0.55)"),
    (0.5, "rgb(255 255 255 / 0)"),
    (1.0, "rgb(20 10 30 / 0.3)"),
  ])
}

fn paint_knob(pen: Pen, bowl: Bowl, place: Point, knob_radius: F64) {
  pen.disc(place - toward_lamp * 3.0, knob_radius + 1.0, "rgb(0 0 0 / 0.28)")
  pen.disc(place, knob_radius, "#fffaf0")
  pen.ring(place, knob_radius, "#c9a45c", 1.6)
  pen.write(bowl.initial, place, knob_radius * 1.4, "#2b2320", font: serif)
}

pub fn paint_open_bowl(pen: Pen, bowl: Bowl, place: Point) {
  paint_bowl(pen, bowl, place)
  pen.shaded_disc(place, lid_radius - 1.0, place - toward_lamp * 12.0, [
    (0.0, "#4a1f1c"), (1.0, "#1c0b0c"),
  ])
}

// The pearls lie in a ring that's just wide enough for them.
pub fn pearl_places(pearls: Pearls, place: Point) -> List<Point> {
  ring_radius = if pearls < 2 { 0.0 } else { 11.5 / (tau / 2.0 / F64(pearls)).sin() }
  List.filled_by(pearls, at => place + heading(tau * F64(at) / F64(pearls) - 1.0) * ring_radius)
}

pub fn paint_pearls(pen: Pen, centers: [Point]) {
  for center in centers {
    pen.disc(center - toward_lamp * 2.5, 11.0, "rgb(0 0 0 / 0.5)")
  }

  for center in centers {
    pen.shaded_disc(center, pearl_radius, center + toward_lamp * 5.0, [
      (0.0, "#ffffff"), (0.5, "#f3e9ee"), (1.0, "#a9a6c4"),
    ])
  }
}

// On a small screen a knob shrinks less than its lid does, so that its letter can still be read.
fn knob_radius_at(lifted: F64, pixel: F64) -> F64 { max(18.0, (8.0 + 2.5 * lifted) * pixel) }

pub fn lifted_knob_radius(pixel: F64) -> F64 { lifted_lid_scale * knob_radius_at(1.0, pixel) }

pub fn paint_closed_lid(pen: Pen, bowl: Bowl, place: Point) {
  paint_lid(pen, bowl, place, 1.0, knob_radius_at(0.0, pen.pixel))
}

// `lifted` runs from 0 to 1. The lid rises and shrinks away, to end as a label at `beside`.
pub fn paint_lifted_lid(pen: Pen, bowl: Bowl, place: Point, beside: Point, lifted: F64) {
  eased = lifted * lifted * (3.0 - 2.0 * lifted)
  size = 1.0 + 1.6 * eased * (1.0 - eased) - (1.0 - lifted_lid_scale) * eased
  paint_lid(pen, bowl, place.mix(beside, eased), size, knob_radius_at(eased, pen.pixel))
}

// The count that the player has written, pinned to the bowl's edge.
pub fn paint_count(pen: Pen, count: Pearls, place: Point) {
  (center, radius) = (place + count_offset, count_radius(pen.pixel))
  pen.disc(center, radius, "#10252b")
  pen.ring(center, radius, "#e9cf8f", pen.pixel)
  pen.write("{count}", center, radius * 1.3, "#fff")
}
