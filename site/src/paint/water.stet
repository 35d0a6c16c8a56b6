// The parts of the pool that never change: its stones, its floor and the light in the water.
import browser
import math { tau }
import random
import /site/src/plane { Point, heading, middle, picture_radius, point, pool_radius }
import ./pen { Pen }

// The width of the pool's picture, in millimeters.
pub const span = 2.0 * picture_radius

const stone_count = 36
const outer_radius = 546.0

pub fn paint_basin(pen: Pen) {
  pen.disc(middle, outer_radius, "#141b1c")
  pen.shaded_disc(middle, pool_radius, point(-120.0, -160.0), [
    (0.0, "#17666e"), (0.6, "#0f4a56"), (1.0, "#0a3340"),
  ])
  paint_mosaic(pen)
  pen.shaded_disc(middle, pool_radius, point(14.0, 20.0), [
    (0.86, "rgb(0 12 20 / 0)"), (1.0, "rgb(0 12 20 / 0.6)"),
  ])
  paint_stones(pen)
  pen.ring(middle, pool_radius, "rgb(190 240 235 / 0.45)", 2.0)
}

// Rings of tiles, kept faint so that they aren't mistaken for a trail.
fn paint_mosaic(pen: Pen) {
  var rng = random.new(7)
  for course in 1..=12 {
    radius = F64(course) * 40.0
    tile_count = course * 6
    for tile in 0..tile_count {
      turn = tau / F64(tile_count)
      start = turn * F64(tile) + F64(course)
      glaze = rng.float() * 0.035 + if course % 4 == 0 { 0.03 } else { 0.005 }
      paint_block(
        pen,
        radius,
        start,
        start + turn - 3.0 / radius,
        "rgb(170 235 230 / {glaze})",
        37.0,
      )
    }
  }
}

fn paint_stones(pen: Pen) {
  var rng = random.new(3)
  width = outer_radius - pool_radius
  for stone in 0..stone_count {
    turn = tau / F64(stone_count)
    (start, end) = (turn * F64(stone) + 0.003, turn * F64(stone + 1) - 0.003)

    // The lamp is at the upper left.
    lightness = 36.0 + 7.0 * rng.float() + 9.0 * heading(start).dot(point(-0.6, -0.8))
    color = "hsl({30.0 + 14.0 * rng.float()} 13% {lightness}%)"
    paint_block(pen, pool_radius + width / 2.0, start, end, color, width)
    paint_block(pen, pool_radius + 4.0, start, end, "rgb(255 245 220 / 0.16)", 6.0)
    paint_block(pen, outer_radius - 4.0, start, end, "rgb(0 0 0 / 0.22)", 8.0)
    for _ in 0..40 {
      speck = heading(start + turn * rng.float()) * (pool_radius + 4.0 + 38.0 * rng.float())
      pen.disc(speck, 0.6 + 1.4 * rng.float(), "rgb(20 15 10 / 0.14)")
    }
  }
}

fn paint_block(pen: Pen, radius: F64, start: F64, end: F64, color: Str, width: F64) {
  pen.context.line_cap = :butt
  pen.context.begin_path()
  pen.context.arc(0, 0, radius, start, end)
  pen.stroke(color, width)
}

// A net of light. The style sheet turns two of these against each other, which makes them shimmer.
pub fn paint_caustics(pen: Pen) {
  pen.circle(middle, pool_radius - 4.0)
  pen.context.clip()
  pen.context.begin_path()
  for row in -9..=9 {
    for column in -9..=9 {
      add_strand(pen, column, row, column + 1, row)
      if (row + column) % 2 == 0 { add_strand(pen, column, row, column, row + 1) }
    }
  }

  for width in [22.0, 14.0, 8.0, 3.0] { pen.stroke("rgb(170 255 240 / 0.016)", width) }
}

fn add_strand(pen: Pen, column: Int, row: Int, next_column: Int, next_row: Int) {
  (from, to) = (knot(column, row), knot(next_column, next_row))
  bend = from.mix(to, 0.5) + heading(from.x + to.y) * 16.0
  pen.context.move_to(from.x, from.y)
  pen.context.quadratic_curve_to(bend.x, bend.y, to.x, to.y)
}

// A corner of a honeycomb, shaken out of place.
fn knot(column: Int, row: Int) -> Point {
  var rng = random.new(column * 100 + row)
  zigzag = if (row + column) % 2 == 0 { 16.0 } else { -16.0 }
  point(F64(column) * 62.0, F64(row) * 104.0 + zigzag) + heading(tau * rng.float()) * 20.0
}
