import ./plane { heading, middle }

type Speed = Int where -150 <= it <= 150

fn moving(weight: Weight, position: Point, x: Speed, y: Speed) -> Body {
  Body { weight, position, velocity: Velocity { x: x * millimeter, y: y * millimeter } }
}

fn energy(bodies: [Body]) -> F64 {
  bodies.sum(body => F64(body.weight) * body.velocity.step().length_squared())
}

test "a bowl stops dead against its twin" {
  var bodies = [moving(3, middle, 60, 0), moving(3, point(96.0, 0.0), 0, 0)]
  _ = collide(edit bodies, 0, 1)
  expect bodies[0].velocity.is_still()
  expect bodies[1].velocity.step() == point(60.0, 0.0)
}

test "the heaviest bowl barely budges, and the empty one flies back" {
  var bodies = [moving(1, middle, 0, 60), moving(7, point(0.0, 96.0), 0, 0)]
  expect collide(edit bodies, 0, 1) == Kicks { first: 105 * millimeter, second: 15 * millimeter }
  expect bodies[0].velocity.step() == point(0.0, -45.0)
  expect bodies[1].velocity.step() == point(0.0, 15.0)
}

test "a bump keeps its energy, and its kicks are the changes in velocity" (
  first: Weight,
  second: Weight,
  degrees: u16,
  speeds: (Speed, Speed, Speed, Speed),
) {
  touching = heading(F64(degrees).to_radians()) * 96.0
  before = [moving(first, middle, speeds.0, speeds.1), moving(second, touching, speeds.2, speeds.3)]
  var after = copy before
  found = collide(edit after, 0, 1)
  expect energy(after).is_near(energy(before), 0.05)
  for at, kick in [found.first, found.second] {
    change = after[at].velocity.step() - before[at].velocity.step()
    expect change.length().is_near(F64(kick) / F64(millimeter), 0.0001)
  }

  parting = after[1].velocity.step() - after[0].velocity.step()
  expect parting.dot(touching) > -0.01
}

test "the rim turns back only the outward part of a velocity" {
  var body = moving(4, point(452.0, 0.0), 30, 40)
  body.bounce_off_rim()
  expect body.velocity.step() == point(-30.0, 40.0)
}
