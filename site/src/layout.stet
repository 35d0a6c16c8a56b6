// Where the bowls float before the first slide.
import random
import ./bowls { bowl_count }
import ./plane { Point, distance, point }

const empty_bowl_place = point(0.0, 330.0)
const spread = 360.0
const least_spacing = 180.0

// Each bowl's place, in the order of `Bowl.all`. The same number always gives the same places.
pub fn scatter(pool_number: Int) -> List<Point> {
  var rng = random.stream(pool_number, 1)
  var places: List<Point> = [empty_bowl_place]

  // Six circles with that spacing for a radius can't cover the spread, so there is always room.
  while places.size < bowl_count {
    place = point(rng.float() - 0.5, rng.float() - 0.5) * (2.0 * spread)
    is_clear = places.all(other => distance(place, other) >= least_spacing)
    if place.length() <= spread and is_clear { places.push(place) }
  }

  places
}
