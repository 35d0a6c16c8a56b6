// The line that shows where a slide is aimed.
import /site/src/aim { Forecast }
import /site/src/plane { Point, bowl_radius, distance }
import ./pen { Pen }

const lamplight = "#ffe9b0"

pub fn paint_guide(pen: Pen, plan: Forecast, places: [Point]) {
  direction = plan.slide.direction()
  pen.ring(plan.from, bowl_radius + 7.0, lamplight, 2.0 * pen.pixel)
  pen.disc(plan.contact, bowl_radius, "rgb(255 233 176 / 0.12)")
  pen.layer(0.7, () => pen.ring(plan.contact, bowl_radius, lamplight, 1.2 * pen.pixel))
  if distance(plan.from, plan.contact) > bowl_radius + 20.0 {
    pen.arrow(plan.from + direction * (bowl_radius + 7.0), plan.contact, lamplight, 2.0 * pen.pixel)
  }

  // Whatever it weighs, a struck bowl leaves along the line between the two centers.
  target = plan.struck else return
  center = places[Int(target)]
  away = (center - plan.contact).normalize_or_zero()
  (from, to) = (center + away * (bowl_radius + 6.0), center + away * (bowl_radius + 90.0))
  pen.arrow(from, to, target.color, 2.0 * pen.pixel)
}
