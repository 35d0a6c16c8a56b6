import ./bowls { Load, deal }
import ./layout { scatter }
import ./plane { point }
import ./sample_games { chain, direct_slide, first_glide, in_a_row }
import ./slide { Slide }

fn clues_in(glides: [Glide]) -> List<Clue> {
  glides.flat_map(glide => lit_bumps(glide).filter_map(bump => clue_from(glide, bump)))
}

test "a chain gives a clue for each bump" {
  expect clues_in([chain()])[..2] == [
    Clue { first: :ash, first_kick: 96, second: :brick, second_kick: 24 },
    Clue { first: :brick, first_kick: 16, second: :cobalt, second_kick: 32 },
  ]
}

test "a bowl that's bumped twice between flashes gives no clue, but for a direct hit's" {
  var places = in_a_row()
  places[2] = point(-50.0, 0.0)

  // The page calls the first of these bearings direct, and the second a glance at 1°.
  (bearing, has_clue) = each((190, true), (200, false))
  glide = Glide(Load([3, 1, 2, 2, 5, 6]), places, Slide { bowl: :ash, bearing, speed: 60 })
  expect (clue_from(glide, glide.bumps[0]) is not none) == has_clue
  expect clue_from(glide, glide.bumps[1]) is none
}

test "with no clues, only the total counts" {
  expect [0, 1, 2, 18, 36, 37].map(total => ways_to_load(total, [])) == [1, 6, 21, 9331, 1, 0]
}

// Tries every load, by counting in base seven.
fn ways_by_trying_all(total: Int, clues: [Clue]) -> Int {
  var ways = 0
  for code in 0..117_649 {
    counts = [
      0,
      code % 7,
      code / 7 % 7,
      code / 49 % 7,
      code / 343 % 7,
      code / 2401 % 7,
      code / 16_807,
    ]
    if counts.sum() != total { continue }
    if clues.all(clue => clue.allows(counts[Int(clue.first)], counts[Int(clue.second)])) {
      ways += 1
    }
  }

  ways
}

test "the search finds as many ways as trying every load does" {
  number = each(1..=8)
  slide = Slide { bowl: :ash, bearing: 235_000 + 9000 * number, speed: 70 }
  clues = clues_in([Glide(deal(number), scatter(number), slide)])
  expect ways_to_load(deal(number).total, clues) == ways_by_trying_all(deal(number).total, clues)
}

test "no clue rules out the true load" (number: u16, slide: Slide) {
  load = deal(number)
  for clue in clues_in([Glide(load, scatter(number), slide)]) {
    expect clue.allows(load.pearls_in(clue.first), load.pearls_in(clue.second))
  }
}

test "a bowl that was at rest leaves at just the speed of its kick, even on half a mark" {
  // Brick weighs 5 and Gold weighs 3, so Gold leaves at 2 * 70 * 5 / 8, which is 87.5.
  slide = Slide { bowl: :brick, bearing: each(0..40) * 9001, speed: 70 }
  var places = in_a_row()
  (places[1], places[6]) = (slide.direction() * -130.0, slide.direction() * 60.0)
  glide = Glide(Load([4, 1, 1, 1, 1, 2]), places, slide)
  bump = glide.bumps[0]
  expect speeds_of(glide, bump.second) == (0, to_millimeters(bump.second.kick))
  expect speeds_of(glide, bump.first).0 == 70
}

test "pace marks give a speed to the direct hit, but not to the bump after it" {
  glide = first_glide(223, direct_slide(223, :ash, :gold))
  expect readable_speeds(glide, glide.bumps[0].first) == (60, 0)
  expect readable_speeds(glide, glide.bumps[0].second) == (0, 60)
  expect readable_speeds(glide, glide.bumps[1].second) == (none, 30)
}

test "a bump after the last flash moves the bowls, but isn't written up" {
  // Ash goes 252 to the rim and 748 back, which takes 25 flashes.
  var places = in_a_row()
  (places[0], places[1], places[2]) = (point(-200.0, 0.0), point(392.0, 0.0), point(0.0, 200.0))
  glide = Glide(deal(1), places, Slide { bowl: :ash, bearing: 180_000, speed: 40 })
  expect glide.bumps.size == 1 and glide.bumps[0].time.is_near(25.0, 0.001)
  expect lit_bumps(glide).is_empty()
}
