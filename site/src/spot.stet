// What a mouse or a finger is on, given that neither is exact.
import ./aim { bowl_at }
import ./bowls { Bowl }
import ./glide { Glide }
import ./measure { End, Stretch, ends_of, snap, stretch_near }
import ./notes { Entry, tag_size }
import ./pace { paces_of }
import ./plane { Point, distance_from_segment, middle }

// `pixel` is the size of one CSS pixel, in the pool's millimeters.
pub data Spot { place: Point, pixel: F64, is_finger: Bool }

// How far off a press may be, in the pool's millimeters.
pub fn Spot.slack(self) -> F64 {
  (if @is_finger { 12.0 } else { 6.0 }) * @pixel
}

// Pace marks are painted over all else, so a press on one is for it, whatever lies under it.
fn Spot.mark(self, glide: read Glide?) -> End? {
  var nearest: End? = none, least = @slack() / 2.0
  for pace in paces_of(try glide) {
    for end in ends_of(pace) {
      (from, to) = pace.bar_at(end.place, @pixel)
      miss = distance_from_segment(@place, from, to)
      if miss <= least { (nearest, least) = (end, miss) }
    }
  }

  nearest
}

// A near miss grabs a bowl too, unless it's on a dot. A slide can't be taken back, and a ruler can.
pub fn Spot.bowl(self, places: [Point], glide: Glide?) -> Bowl? {
  if @mark(glide) is not none { return none }
  margin = @slack() / 2.0
  is_on_dot = snap(glide, @place, margin).dot is not none
  bowl_at(places, @place, if is_on_dot { 0.0 } else { margin })
}

// A drag keeps to the `preferred` stretch, even where another's mark lies across it.
pub fn Spot.ruler_end(self, glide: Glide?, preferred: Stretch? = none) -> End {
  end = snap(glide, @place, 2.0 * @slack(), preferred: preferred)
  if preferred is not none and end.dot?.stretch == preferred { end } else { @mark(glide) else end }
}

pub fn Spot.trail(self, glide: Glide) -> Stretch? {
  if @mark(glide)?.dot is some(dot) { return dot.stretch }
  stretch_near(glide, @place, 2.0 * @slack())
}

// The nearest tag in reach. Where they overlap, it's the one on top.
pub fn Spot.tag(self, entries: [Entry]) -> Entry? {
  nearest = try entries.reversed().min_by(entry => @distance_from_tag(entry))
  if @distance_from_tag(nearest) <= @slack() / 2.0 { nearest } else { none }
}

fn Spot.distance_from_tag(self, entry: Entry) -> F64 {
  ((@place - entry.tag_place).abs() - tag_size * (@pixel / 2.0)).max(middle).length()
}
