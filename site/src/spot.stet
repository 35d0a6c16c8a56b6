// What a mouse or a finger is on, given that neither is exact.
import ./aim { bowl_at }
import ./bowls { Bowl }
import ./glide { Glide }
import ./measure { End, Stretch, snap, stretch_near }
import ./notes { Entry, tag_size }
import ./plane { Point, middle }

// `pixel` is the size of one CSS pixel, in the pool's millimeters.
pub data Spot { place: Point, pixel: F64, is_finger: Bool }

// How far off a press may be, in the pool's millimeters.
pub fn Spot.slack(self) -> F64 {
  (if @is_finger { 12.0 } else { 6.0 }) * @pixel
}

// A near miss grabs a bowl too, unless it's on a dot. A slide can't be taken back, and a ruler can.
pub fn Spot.bowl(self, places: [Point], glide: Glide?) -> Bowl? {
  margin = @slack() / 2.0
  is_on_dot = snap(glide, @place, margin).dot is not none
  bowl_at(places, @place, if is_on_dot { 0.0 } else { margin })
}

pub fn Spot.ruler_end(self, glide: Glide?, preferred: Stretch? = none) -> End {
  snap(glide, @place, 2.0 * @slack(), preferred: preferred)
}

pub fn Spot.trail(self, glide: Glide) -> Stretch? { stretch_near(glide, @place, 2.0 * @slack()) }

// The nearest tag in reach. Where they overlap, it's the one on top.
pub fn Spot.tag(self, entries: [Entry]) -> Entry? {
  nearest = try entries.reversed().min_by(entry => @distance_from_tag(entry))
  if @distance_from_tag(nearest) <= @slack() / 2.0 { nearest } else { none }
}

fn Spot.distance_from_tag(self, entry: Entry) -> F64 {
  ((@place - entry.tag_place).abs() - tag_size * (@pixel / 2.0)).max(middle).length()
}
