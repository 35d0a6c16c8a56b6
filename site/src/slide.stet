// The push that the player gives to one bowl.
import json { Json }
import math { tau }
import ./bowls { Bowl }
import ./collision { Velocity }
import ./plane { Point, angle_of, heading }
import ./readings { Course }

// A bearing is in thousandths of a degree, clockwise from the right.
pub const degree = 1000
const full_turn = 360 * degree
pub type Bearing = Int where 0 <= it < full_turn

pub fn bearing_of(direction: Point) -> Bearing {
  (angle_of(direction) / tau * F64(full_turn)).round().to_int_clamped().floor_mod(full_turn)
}

// A slide's speed, in millimeters for each flash. A slower one couldn't show a single pearl.
pub const slowest = 40
pub const fastest = 70
pub type Speed = Int where slowest <= it <= fastest

pub data Slide { bowl: Bowl, bearing: Bearing, speed: Speed }
pub Slide is Json

pub fn Slide.direction(self) -> Point { heading(F64(@bearing) / F64(full_turn) * tau) }

pub fn Slide.course(self) -> Course { ((@bearing + degree / 2) / degree + 90) % 360 }

pub fn Slide.velocity(self) -> Velocity { Velocity.from_millimeters(@direction() * F64(@speed)) }

pub fn Slide.turn(edit self, amount: i32) {
  @bearing = (Int(@bearing) + amount).floor_mod(full_turn)
}
