// What happens when two bowls meet. Velocities are whole numbers, so that momentum is conserved
// exactly, however the direction of a bump was rounded.
import ./bowls { Weight }
import ./plane { Point, bowl_radius, point, reach }

part proofs/rounding

// Time is counted in flashes of the lamp, and speeds in nanometers for each flash.
pub const millimeter = 1_000_000

pub data Velocity { x: Int = 0, y: Int = 0 }

pub fn Velocity.from_millimeters(step: Point) -> Velocity {
  Velocity { x: whole(step.x * F64(millimeter)), y: whole(step.y * F64(millimeter)) }
}

// How far it goes from one flash to the next, in millimeters.
pub fn Velocity.step(self) -> Point { point(F64(@x), F64(@y)) / F64(millimeter) }

pub fn Velocity.speed(self) -> Int {
  claim if @is_within(10_000) {
    (F64(result) - (F64(@x) * F64(@x) + F64(@y) * F64(@y)).sqrt()).abs() <= 0.6
  }

  whole(point(F64(@x), F64(@y)).length())
}

// Whether neither part of it is over so many millimeters a flash.
fn Velocity.is_within(self, millimeters: u16) -> Bool {
  limit = Int(millimeters) * millimeter
  -limit <= @x <= limit and -limit <= @y <= limit
}

pub fn Velocity.is_still(self) -> Bool { @x == 0 and @y == 0 }

fn Velocity.plus(self, times: Int, other: Velocity) -> Velocity {
  Velocity { x: @x + times * other.x, y: @y + times * other.y }
}

fn whole(number: F64) -> Int {
  claim if number.abs() <= 1e12 { (F64(result) - number).abs() <= 0.501 }

  number.round().to_int() else panic("a speed isn't finite")
}

pub data Body { weight: Weight, position: Point, velocity: Velocity = Velocity {} }

// A bowl's kick is the size of the change in its velocity.
pub data Kicks { first: Int, second: Int }

// The kicks of an elastic bump between two bowls that approach each other at `closing`.
pub fn kicks(closing: Size, first: Weight, second: Weight) -> Kicks {
  claim first * result.first == second * result.second

  // The kicks take away the closing speed and give it back the other way, but for the rounding.
  claim 0 <= 2 * closing - (result.first + result.second) < first + second

  share = share_of(closing, first, second)
  Kicks { first: second * share, second: first * share }
}

// Each bowl is kicked by this much for each unit of the other's weight.
fn share_of(closing: Size, first: Weight, second: Weight) -> Int {
  2 * closing / (Int(first) + second)
}

// The proofs about rounding need limits. Bowls touch when they're 96 mm apart, and all the energy
// of the fastest slide would take the lightest bowl only to 186 mm a flash.
pub fn are_touching(one: Body, other: Body) -> Bool {
  apart = other.position - one.position
  apart.x.abs() <= 100.0
    and apart.y.abs() <= 100.0
    and apart.length() >= 90.0
    and one.velocity.is_within(200)
    and other.velocity.is_within(200)
}

// The direction from one bowl's center to the other's.
fn line_between(one: Body, other: Body) -> Point {
  spec apart = other.position - one.position
  claim if are_touching(one, other) {
    is_direction(result)
      and (result.x - apart.x / apart.length()).abs() <= 1e-12
      and (result.y - apart.y / apart.length()).abs() <= 1e-12
  }

  (other.position - one.position).normalize_or_zero()
}

spec fn is_direction(line: Point) -> Bool {
  line.x.abs() <= 1.001
    and line.y.abs() <= 1.001
    and (line.x * line.x + line.y * line.y - 1.0).abs() <= 1e-12
}

// How fast two bowls approach each other, along the line between them.
pub fn closing_speed(one: Body, other: Body) -> Size {
  claim if are_touching(one, other) {
    along = approach_along(line_between(one, other), one.velocity, other.velocity)
    (F64(result) - max(0.0, along)).abs() <= 0.6 and result <= 810 * millimeter
  }

  speed_along(line_between(one, other), one.velocity, other.velocity)
}

spec fn approach_along(line: Point, one: Velocity, other: Velocity) -> F64 {
  (F64(one.x) - F64(other.x)) * line.x + (F64(one.y) - F64(other.y)) * line.y
}

fn speed_along(line: Point, one: Velocity, other: Velocity) -> Size {
  claim if is_direction(line) and one.is_within(200) and other.is_within(200) {
    (F64(result) - max(0.0, approach_along(line, one, other))).abs() <= 0.6
      and result <= 810 * millimeter
  }

  approach = (one.step() - other.step()).dot(line) * F64(millimeter)
  rounded = whole(approach)
  proof if is_direction(line) and one.is_within(200) and other.is_within(200) {
    approach_in_millimeters(line, one, other)
    stays_near_above_zero(rounded, approach, approach_along(line, one, other))
  }

  max(0, rounded)
}

fn push_along(line: Point, size: Int) -> Velocity {
  claim if is_direction(line) and 0 <= size <= 810 * millimeter {
    (F64(result.x) - line.x * F64(size)).abs() <= 0.51
      and (F64(result.y) - line.y * F64(size)).abs() <= 0.51
  }

  Velocity.from_millimeters(line * (F64(size) / F64(millimeter)))
}

// Whether a change in velocity is a kick of this size along the line, to within 4 nanometers.
spec fn is_kick(from: Velocity, to: Velocity, line: Point, kick: Int) -> Bool {
  is_part_of(kick, line.x, to.x - from.x) and is_part_of(kick, line.y, to.y - from.y)
}

spec fn is_part_of(kick: Int, fraction: F64, change: Int) -> Bool {
  0 <= kick <= 6000 * millimeter
    and change.abs() <= 6000 * millimeter
    and (F64(change) - fraction * F64(kick)).abs() <= 4.0
}

// Two bowls as they meet, the velocities that they leave at, and the kicks that are reported.
pub data Rebound {
  one: Body,
  other: Body,
  one_after: Velocity,
  other_after: Velocity,
  kicks: Kicks,
}

// The law of a bump. Momentum is kept, and each bowl gets the kick of an elastic bump at this
// closing speed, straight away from the other.
pub spec fn Rebound.is_lawful(self) -> Bool {
  opaque
  line = line_between(@one, @other)
  @one.weight * (@one_after.x - @one.velocity.x)
      == @other.weight * (@other.velocity.x - @other_after.x)
    and @one.weight * (@one_after.y - @one.velocity.y)
      == @other.weight * (@other.velocity.y - @other_after.y)
    and @kicks == kicks(closing_speed(@one, @other), @one.weight, @other.weight)
    and if are_touching(@one, @other) {
      is_kick(@one_after, @one.velocity, line, @kicks.first)
        and is_kick(@other.velocity, @other_after, line, @kicks.second)
    }
}

// The size of the change in each bowl's velocity. For one that was at rest, that's its new speed.
pub fn Rebound.first_change(self) -> Int { @one.velocity.plus(-1, @one_after).speed() }
pub fn Rebound.second_change(self) -> Int { @other_after.plus(-1, @other.velocity).speed() }

// The kicks that a bump reports are the changes in its velocities, to a thousandth of a millimeter.
pub proof fn kicks_are_the_changes(rebound: Rebound) {
  require rebound.is_lawful(), are_touching(rebound.one, rebound.other)

  claim (rebound.first_change() - rebound.kicks.first).abs() <= 1000
  claim (rebound.second_change() - rebound.kicks.second).abs() <= 1000

  spec line = line_between(rebound.one, rebound.other)
  parts_make_the_size(rebound.one.velocity.plus(-1, rebound.one_after), line, rebound.kicks.first)
  parts_make_the_size(
    rebound.other_after.plus(-1, rebound.other.velocity),
    line,
    rebound.kicks.second,
  )
}

// Bounces two bowls that are touching off each other.
pub fn collide(edit bodies: [Body], first: Int, second: Int) -> Kicks {
  require 0 <= first < second < bodies.size

  claim bodies.sum(momentum_x) == old bodies.sum(momentum_x)
  claim bodies.sum(momentum_y) == old bodies.sum(momentum_y)
  claim bodies[first].weight * result.first == bodies[second].weight * result.second
  claim Rebound {
    one: (old bodies)[first],
    other: (old bodies)[second],
    one_after: bodies[first].velocity,
    other_after: bodies[second].velocity,
    kicks: result,
  }.is_lawful()

  claim every at, body in bodies {
    body.weight == (old bodies)[at].weight
      and identical(body.position, (old bodies)[at].position)
      and (at == first or at == second or body.velocity == (old bodies)[at].velocity)
  }

  (one, other) = (bodies[first], bodies[second])
  closing = closing_speed(one, other)
  (line, share) = (line_between(one, other), share_of(closing, one.weight, other.weight))
  push = push_along(line, share)
  proof if are_touching(one, other) {
    pushes_make_a_kick(one.weight, share, line, push)
    pushes_make_a_kick(other.weight, share, line, push)
  }

  bodies[first] = Body { ..one, velocity: one.velocity.plus(-other.weight, push) }
  bodies[second] = Body { ..other, velocity: other.velocity.plus(one.weight, push) }
  kicks(closing, one.weight, other.weight)
}

spec fn momentum_x(body: Body) -> Int { body.weight * body.velocity.x }
spec fn momentum_y(body: Body) -> Int { body.weight * body.velocity.y }

// At a shallower angle than this, in radians, a bowl could rattle along the rim without end.
const least_rim_angle = 0.03

// Turns back a bowl that is touching the rim, with no loss of speed.
pub fn Body.bounce_off_rim(edit self) {
  claim identical(self, Body { ..old self, velocity: off_the_rim(@position, old @velocity) })

  @velocity = off_the_rim(@position, @velocity)
}

// The rim takes no notice of a bowl's weight.
pub fn off_the_rim(position: Point, velocity: Velocity) -> Velocity {
  outward = position.normalize_or_zero()
  step = velocity.step()
  inward_speed = max(step.dot(outward), least_rim_angle * step.length())
  along_speed = max(0.0, step.length_squared() - inward_speed * inward_speed).sqrt()
  along = outward.perpendicular() * along_speed.copysign(step.dot(outward.perpendicular()))
  Velocity.from_millimeters(along - outward * inward_speed)
}

// A touch that's gentler than this, in millimeters for each flash, is lost in the rounding.
const faintest_touch = 0.0001

// How many flashes pass before the bowl meets the rim, if it keeps its course.
pub fn Body.time_to_rim(self) -> F64? {
  step = @velocity.step()
  if step.length() < faintest_touch { return none }
  outward = @position.dot(step)
  room = reach * reach - @position.length_squared()
  root = max(0.0, outward * outward + step.length_squared() * room).sqrt()
  max(0.0, (root - outward) / step.length_squared())
}

// How many flashes pass before two bowls touch, if both keep their courses.
pub fn Body.time_to_meet(self, other: Body) -> F64? {
  apart = other.position - @position
  approach = @velocity.step() - other.velocity.step()
  closing = apart.dot(approach)
  touching = 2.0 * bowl_radius
  room = apart.length_squared() - touching * touching
  square = closing * closing - approach.length_squared() * room
  faintest = faintest_touch * touching
  if closing < faintest or square < faintest * faintest { return none }
  max(0.0, (closing - square.sqrt()) / approach.length_squared())
}
