// The ruler, as it lies on the water.
import browser
import /site/src/plane { angle_of, middle, point }
import /site/src/ruler { Measurement }
import ./pen { Pen }

const ink = "#2b2320"

pub fn paint_ruler(pen: Pen, measurement: Measurement) {
  (from, to) = (measurement.from.place, measurement.to.place)

  // It's laid from left to right, so that its numbers are the right way up.
  (left, right) = if from.x <= to.x { (from, to) } else { (to, from) }
  pen.layer(1.0, () => {
    pen.context.translate(left.x, left.y)
    pen.context.rotate(angle_of(right - left))
    paint_scale(pen, measurement.length())
  })

  for end in [from, to] { pen.ring(end, 7.0 * pen.pixel, "#fff", 1.5 * pen.pixel) }
}

fn paint_scale(pen: Pen, length: F64) {
  (top, depth) = (8.0 * pen.pixel, 24.0 * pen.pixel)
  margin = 10.0 * pen.pixel
  pen.context.begin_path()
  pen.context.round_rect(-margin, top, length + 2.0 * margin, depth, 3.0 * pen.pixel)
  pen.context.fill_style = "rgb(246 232 196 / 0.94)"
  pen.context.fill()
  numbered = if pen.pixel < 2.0 { 50 } else { 100 }
  for mark in 0..=length.to_int_clamped() by 10 {
    at = point(F64(mark), top)
    pen.line(at, at + point(0.0, depth * if mark % 50 == 0 { 0.38 } else { 0.2 }), ink, pen.pixel)
    if mark % numbered == 0 {
      pen.write("{mark}", at + point(0.0, depth * 0.7), 10.0 * pen.pixel, ink)
    }
  }

  for end in [middle, point(length, 0.0)] {
    pen.line(end, end + point(0.0, top + depth * 0.45), "#e2493b", 1.5 * pen.pixel)
  }
}
