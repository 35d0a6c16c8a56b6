import ./bowls { Pearls, deal }
import ./collision { are_touching }
import ./layout { scatter }
import ./plane { bowl_radius, distance, point, reach }
import ./precision { to_millimeters }
import ./sample_games { Turn, chain, game_of, in_a_row }
import ./slide { Bearing, Speed, bearing_of }

test "a chain of two bumps goes as it does on paper" {
  glide = chain()
  [first, second, ..] = glide.bumps[..] else panic("there should be two bumps")
  expect (first.time, first.first.bowl, first.second.bowl) == (2.5, :ash, :brick)
  expect (second.time, second.first.bowl, second.second.bowl) == (7.5, :brick, :cobalt)
  expect glide.after(first.first).velocity.step() == point(-36.0, 0.0)
  expect glide.before(second.first).velocity.step() == point(24.0, 0.0)
  expect glide.after(second.first).velocity.step() == point(8.0, 0.0)
  expect glide.place_at(:cobalt, 10.0) == point(146.0, 0.0)
  expect glide.before(second.first).gap_count() == 4
  expect glide.places_at(0.0) == in_a_row()
}

fn expect_sound(glide: Glide, load: Load) {
  for tenth in 0..=260 by 2 {
    places = glide.places_at(F64(tenth) / 10.0)
    for at, place in places {
      expect place.length() < reach + 0.05
      expect places[..at].all(other => distance(place, other) > 2.0 * bowl_radius - 0.05)
    }
  }

  for bump in glide.bumps {
    change = momentum_change(glide, load, bump.first) + momentum_change(glide, load, bump.second)
    expect change.length() < 1e-9

    // What's proved of the size of a kick holds only for bowls that are touching.
    rebound = glide.rebound_of(bump, load)
    expect are_touching(rebound.one, rebound.other)
    expect distance(rebound.one.position, rebound.other.position).is_near(96.0, 0.001)
    expect (rebound.first_change() - bump.first.kick).abs() <= 10
    expect (rebound.second_change() - bump.second.kick).abs() <= 10
  }

  for bowl in Bowl.all { expect_joined(glide.path(bowl)) }
  last_legs = Bowl.all.map(bowl => (bowl, glide.path(bowl)[glide.path(bowl).size - 1]))
  energy =
    last_legs.sum(((bowl, leg)) => F64(load.weight_of(bowl)) * leg.velocity.step().length_squared())
  speed = glide.slide.speed
  expect energy.is_near(F64(load.weight_of(glide.slide.bowl) * speed * speed), 0.5)
}

// The proofs take a leg's word for where it began, and that the rim was there.
fn expect_joined(path: [Leg]) {
  expect path[0].start == 0.0 and path[path.size - 1].end == halt_time
  for at in 1..path.size {
    (before, after) = (path[at - 1], path[at])
    expect before.start <= before.end and before.end == after.start
    expect distance(before.place_at(before.end), after.from) < 0.001
    if after.cause == :rim { expect after.from.length().is_near(reach, 0.001) }
  }
}

fn momentum_change(glide: Glide, load: Load, party: Party) -> Point {
  change = glide.after(party).velocity.step() - glide.before(party).velocity.step()
  change * F64(load.weight_of(party.bowl))
}

test "bowls stay in the pool and apart, and each bump keeps its momentum" (
  number: u16,
  slides: (Slide, Slide, Slide),
) {
  var places = scatter(number)
  for slide in [slides.0, slides.1, slides.2] {
    glide = Glide(deal(number), places, slide)
    expect_sound(glide, deal(number))
    places = glide.places_at(halt_time)
  }
}

test "a whole game of direct hits and near misses stays sound" (number: u16, turns: [Turn; 7]) {
  for glide in game_of(number, turns) { expect_sound(glide, deal(number)) }
}

test "a bowl that's slid along the rim stays inside it" {
  bearing = each(89_999, 90_000, 90_001)
  var places = in_a_row()
  places[0] = point(-reach, 0.0)
  glide = Glide(deal(1), places, Slide { bowl: :ash, bearing, speed: 70 })
  expect_sound(glide, deal(1))
  expect glide.path(:ash).size < 100
}

test "a push passes through a row of bowls that are touching" {
  var places = in_a_row()
  (places[1], places[2]) = (point(-300.0, 0.0), point(-204.0, 0.0))
  load = Load([0, 0, 1, 1, 1, 1])
  glide = Glide(load, places, Slide { bowl: :ash, bearing: 0, speed: 50 })
  expect_sound(glide, load)
  expect glide.places_at(2.0)[..3] == [places[0], places[1], point(-104.0, 0.0)]
}

test "in a direct hit, each pearl shortens the struck bowl's gap on the ruler" (
  sliding: Pearls,
  bearing: Bearing,
  speed: Speed,
) {
  slide = Slide { bowl: :brick, bearing, speed }
  var places = in_a_row()
  (places[1], places[2]) = (slide.direction() * -130.0, slide.direction() * 60.0)
  expect bearing_of(places[2] - places[1]) == bearing
  var longer = Int.max_value()
  for struck in 0..=6 {
    glide = Glide(Load([sliding, struck, 1, 1, 1, 1]), places, slide)
    party = glide.bumps[0].second
    gap = glide.after(party).velocity.step().length().round().to_int_clamped()
    expect party.bowl == :cobalt and gap < longer
    expect (gap - to_millimeters(party.kick)).abs() <= 1
    longer = gap
  }
}

test "the bowls start well apart, inside the pool" (number: Int) {
  places = scatter(number)
  expect places.size == 7
  for at, place in places {
    expect place.length() < reach
    expect places[..at].all(other => distance(place, other) > 3.0 * bowl_radius)
  }
}
