// What a mouse or a finger is on, given that neither is exact.
import ./aim { bowl_at }
import ./bowls { Bowl }
import ./glide { Glide, Trail }
import ./pace { paces_of }
import ./plane { Point, distance_from_segment }
import ./ruler { End, ends_of, snap, trail_near }
import ./tags { Tag }

// `pixel` is the size of one CSS pixel, in the pool's millimeters.
pub data Spot { place: Point, pixel: F64, is_finger: Bool }

// How far off a press may be, in the pool's millimeters.
pub fn Spot.slack(self) -> F64 {
  (if @is_finger { 12.0 } else { 6.0 }) * @pixel
}

// Pace marks are painted over the bowls, so a press on one is for it, whatever else lies there.
fn Spot.mark(self, glide: read Glide?) -> End? {
  var nearest: End? = none, least = @slack() / 2.0
  for pace in paces_of(try glide) {
    for end in ends_of(pace) {
      (from, to) = pace.bar_at(end.place, @pixel)
      miss = distance_from_segment(@place, from, to)
      if miss <= least { (nearest, least) = (end, miss) }
    }
  }

  nearest
}

// A near miss grabs a bowl too, unless it's on a dot or a tag, since a slide can't be taken back.
pub fn Spot.bowl(self, places: [Point], glide: Glide?, tags: [Tag]) -> Bowl? {
  if @mark(glide) is not none or tags.any(tag => tag.distance_to(@place) == 0.0) { return none }
  margin = @slack() / 2.0
  is_on_dot = snap(glide, @place, margin).dot is not none
  bowl_at(places, @place, if is_on_dot { 0.0 } else { margin })
}

// A drag keeps to the trail that it was drawn `from`, even where another's mark lies across it.
pub fn Spot.ruler_end(self, glide: Glide?, from: End? = none) -> End {
  end = snap(glide, @place, 2.0 * @slack(), from: from)
  if end.is_in_step_with(from) { end } else { @mark(glide) else end }
}

pub fn Spot.trail(self, glide: Glide) -> Trail? {
  if @mark(glide)?.dot is some(dot) { return dot.trail }
  trail_near(glide, @place, 2.0 * @slack())
}

// The tag that's painted here, or else the nearest in reach, unless the press is on a pace mark.
pub fn Spot.tag(self, tags: [Tag], glide: Glide?) -> Tag? {
  nearest = try tags.min_by(tag => tag.distance_to(@place))
  margin = if @mark(glide) is none { @slack() / 2.0 } else { 0.0 }
  if nearest.distance_to(@place) <= margin { nearest } else { none }
}
