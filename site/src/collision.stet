// What happens when two bowls meet. Velocities are whole numbers, so that momentum is conserved
// exactly, however the direction of a bump was rounded.
import ./bowls { Weight }
import ./plane { Point, bowl_radius, point, reach }

// Time is counted in flashes of the lamp, and speeds in nanometers for each flash.
pub const millimeter = 1_000_000

pub data Velocity { x: Int = 0, y: Int = 0 }

pub fn Velocity.from_millimeters(step: Point) -> Velocity {
  Velocity { x: whole(step.x * F64(millimeter)), y: whole(step.y * F64(millimeter)) }
}

// How far it goes from one flash to the next, in millimeters.
pub fn Velocity.step(self) -> Point { point(F64(@x), F64(@y)) / F64(millimeter) }

pub fn Velocity.speed(self) -> Int { whole(point(F64(@x), F64(@y)).length()) }

pub fn Velocity.is_still(self) -> Bool { @x == 0 and @y == 0 }

fn Velocity.plus(self, times: Int, other: Velocity) -> Velocity {
  Velocity { x: @x + times * other.x, y: @y + times * other.y }
}

fn whole(number: F64) -> Int { number.round().to_int() else panic("a speed isn't finite") }

pub data Body { weight: Weight, position: Point, velocity: Velocity = Velocity {} }

// A bowl's kick is the size of the change in its velocity.
pub data Kicks { first: Int, second: Int }

// The kicks of an elastic bump between two bowls that approach each other at `closing`.
pub fn kicks(closing: Size, first: Weight, second: Weight) -> Kicks {
  claim first * result.first == second * result.second

  share = share_of(closing, first, second)
  Kicks { first: second * share, second: first * share }
}

// Each bowl is kicked by this much for each unit of the other's weight.
fn share_of(closing: Size, first: Weight, second: Weight) -> Int {
  2 * closing / (Int(first) + second)
}

// Bounces two bowls that are touching off each other.
pub fn collide(edit bodies: [Body], first: Int, second: Int) -> Kicks {
  require 0 <= first < second < bodies.size

  claim bodies.sum(momentum_x) == old bodies.sum(momentum_x)
  claim bodies.sum(momentum_y) == old bodies.sum(momentum_y)
  claim bodies[first].weight * result.first == bodies[second].weight * result.second
  claim every at, body in bodies {
    body.weight == (old bodies)[at].weight
      and (at == first or at == second or body.velocity == (old bodies)[at].velocity)
  }

  (one, other) = (bodies[first], bodies[second])
  line = (other.position - one.position).normalize_or_zero()
  approach = one.velocity.step() - other.velocity.step()
  closing = max(0, whole(approach.dot(line) * F64(millimeter)))
  share = share_of(closing, one.weight, other.weight)
  push = Velocity.from_millimeters(line * (F64(share) / F64(millimeter)))
  bodies[first] = Body { ..one, velocity: one.velocity.plus(-other.weight, push) }
  bodies[second] = Body { ..other, velocity: other.velocity.plus(one.weight, push) }
  kicks(closing, one.weight, other.weight)
}

spec fn momentum_x(body: Body) -> Int { body.weight * body.velocity.x }
spec fn momentum_y(body: Body) -> Int { body.weight * body.velocity.y }

// At a shallower angle than this, in radians, a bowl could rattle along the rim without end.
const least_rim_angle = 0.03

// Turns back a bowl that is touching the rim, with no loss of speed.
pub fn Body.bounce_off_rim(edit self) {
  outward = @position.normalize_or_zero()
  step = @velocity.step()
  inward_speed = max(step.dot(outward), least_rim_angle * step.length())
  along_speed = max(0.0, step.length_squared() - inward_speed * inward_speed).sqrt()
  along = outward.perpendicular() * along_speed.copysign(step.dot(outward.perpendicular()))
  @velocity = Velocity.from_millimeters(along - outward * inward_speed)
}

// A touch that's gentler than this, in millimeters for each flash, is lost in the rounding.
const faintest_touch = 0.0001

// How many flashes pass before the bowl meets the rim, if it keeps its course.
pub fn Body.time_to_rim(self) -> F64? {
  step = @velocity.step()
  if step.length() < faintest_touch { return none }
  outward = @position.dot(step)
  room = reach * reach - @position.length_squared()
  root = max(0.0, outward * outward + step.length_squared() * room).sqrt()
  max(0.0, (root - outward) / step.length_squared())
}

// How many flashes pass before two bowls touch, if both keep their courses.
pub fn Body.time_to_meet(self, other: Body) -> F64? {
  apart = other.position - @position
  approach = @velocity.step() - other.velocity.step()
  closing = apart.dot(approach)
  touching = 2.0 * bowl_radius
  room = apart.length_squared() - touching * touching
  square = closing * closing - approach.length_squared() * room
  faintest = faintest_touch * touching
  if closing < faintest or square < faintest * faintest { return none }
  max(0.0, (closing - square.sqrt()) / approach.length_squared())
}
