// Where a slide is headed. This goes only by the bowls' places, so it gives no weight away.
import ./bowls { Bowl }
import ./collision { Body }
import ./plane { Point, bowl_radius, distance }
import ./slide { Bearing, Slide, bearing_of }

// `contact` is where the sliding bowl's center will be at its first touch. That's against the rim
// if nothing is `struck`.
pub data Forecast { slide: Slide, from: Point, contact: Point, struck: Bowl?, cut_degrees: Int = 0 }

pub fn forecast(places: [Point], slide: Slide) -> Forecast {
  from = places[Int(slide.bowl)]
  mover = Body { weight: 1, position: from, velocity: slide.velocity() }
  var soonest = mover.time_to_rim() else 0.0
  var struck: Bowl? = none
  for bowl in Bowl.all {
    wait = mover.time_to_meet(Body { weight: 1, position: places[Int(bowl)] }) else continue
    if wait < soonest { (soonest, struck) = (wait, bowl) }
  }

  contact = from + mover.velocity.step() * soonest
  target = struck else return Forecast { slide, from, contact, struck }
  line = (places[Int(target)] - contact).normalize_or_zero()
  cut = line.dot(slide.direction()).clamp(0.0, 1.0).acos().to_degrees()
  Forecast { slide, from, contact, struck, cut_degrees: cut.round().to_int_clamped() }
}

pub fn Forecast.is_direct(self) -> Bool { @struck is not none and @cut_degrees == 0 }

pub fn Forecast.describe(self) -> Text {
  mover = @slide.bowl.title
  target = @struck else return "{mover} will meet the rim first."
  if @is_direct() { return "{mover} will hit {target.title} directly." }
  "{mover} will glance off {target.title} at {@cut_degrees}°."
}

pub fn bearing_between(places: [Point], from: Bowl, to: Bowl) -> Bearing {
  bearing_of(places[Int(to)] - places[Int(from)])
}

// The bowls that the slide's bowl could hit directly, with the nearest first.
pub fn open_targets(places: [Point], slide: Slide) -> List<Bowl> {
  Bowl.all
    .filter(target => target != slide.bowl and is_open(places, slide, target))
    .sorted_by(target => distance(places[Int(slide.bowl)], places[Int(target)]))
}

fn is_open(places: [Point], slide: Slide, target: Bowl) -> Bool {
  bearing = bearing_between(places, slide.bowl, target)
  forecast(places, Slide { ..slide, bearing }).struck == target
}

// A direct hit on the nearest bowl, or else on the one after `current`.
pub fn next_direct_hit(places: [Point], slide: Slide, current: Bowl?) -> Slide {
  targets = open_targets(places, slide)
  next = if targets.find_where(target => target == current) is some(at) { at + 1 } else { 0 }
  target = targets.get(next) else targets.first() else return slide
  Slide { ..slide, bearing: bearing_between(places, slide.bowl, target) }
}

// A line that passes this near to a bowl's center is taken to be meant for it.
const snap_distance = 14.0

// Turns a slide toward the pointer. A hand can't aim exactly, so it snaps to a direct hit.
pub fn toward(places: [Point], slide: Slide, pointer: Point) -> Slide {
  from = places[Int(slide.bowl)]
  rough = Slide { ..slide, bearing: bearing_of(pointer - from) }
  target = forecast(places, rough).struck else return rough
  miss = rough.direction().cross(places[Int(target)] - from).abs()
  if miss > snap_distance or not is_open(places, slide, target) { return rough }
  Slide { ..slide, bearing: bearing_between(places, slide.bowl, target) }
}

// `slack` widens each bowl, for a finger.
pub fn bowl_at(places: [Point], pointer: Point, slack: F64) -> Bowl? {
  nearest = try Bowl.all.min_by(bowl => distance(places[Int(bowl)], pointer))
  if distance(places[Int(nearest)], pointer) <= bowl_radius + slack { nearest } else { none }
}
