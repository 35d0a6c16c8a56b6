// Places on the water, in millimeters from the middle of the pool, with y pointing down.
import vectors { Vec2 }

pub type Point = Vec2<F64>

pub data Disc { center: Point, radius: F64 }

pub const pool_radius = 500.0
pub const bowl_radius = 48.0

// How far from the middle a bowl's center can get.
pub const reach = pool_radius - bowl_radius

// The picture is round, and takes in the stones at the pool's edge.
pub const picture_radius = 550.0

// The count that's written for a bowl lies at its lower right.
pub const count_offset = point(35.0, 35.0)
pub fn count_radius(pixel: F64) -> F64 { max(15.0, 7.0 * pixel) }

pub const middle = point(0.0, 0.0)

pub fn point(x: F64, y: F64) -> Point { vectors.vec2(x, y) }

pub fn distance(from: Point, to: Point) -> F64 { (to - from).length() }

// The two ends mustn't be the same place.
pub fn distance_from_segment(place: Point, from: Point, to: Point) -> F64 {
  share = (place - from).dot(to - from) / (to - from).length_squared()
  distance(place, from.mix(to, share.clamp(0.0, 1.0)))
}

// The direction that is `angle` radians clockwise from the right.
pub fn heading(angle: F64) -> Point { point(angle.cos(), angle.sin()) }

pub fn angle_of(direction: Point) -> F64 { direction.y.atan2(direction.x) }
