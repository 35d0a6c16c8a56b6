import ./bowls { Load, Pearls, deal }
import ./glide { resting_places }
import ./layout { scatter }
import ./plane { distance, heading, point, reach }
import ./sample_games { CloseTurn, direct_slide, first_glide, game_of, in_a_row }
import ./slide { Slide, bearing_of }

fn gaps(glide: Glide) -> List<(Bowl, F64)> {
  paces_of(glide).map(pace => (pace.trail.bowl, distance(pace.marks[0], pace.marks[1]).round()))
}

test "each bowl that leaves a direct hit without two dots has marks, a flash apart" {
  expect gaps(first_glide(223, direct_slide(223, :ash, :gold))) == [(:gold, 60.0)]
  expect gaps(first_glide(1, direct_slide(1, :brick, :ember))) == [(:ember, 72.0)]
  expect gaps(first_glide(2, direct_slide(2, :ember, :ash))) == [(:ash, 103.0), (:ember, 43.0)]
  expect gaps(first_glide(1, direct_slide(1, :damson, :ash))) == [(:ash, 100.0)]
  expect gaps(first_glide(7, direct_slide(7, :ash, :fern))) == []
}

test "a glance of one degree's aim has none" {
  var slide = direct_slide(2, :ember, :ash)
  slide.turn(each(-1000, 1000))
  expect gaps(first_glide(2, slide)) == []
}

test "a square hit that comes after the rim has none" {
  // Ash comes straight back from the rim, and Brick has 4 mm to go before it meets Cobalt.
  var places = in_a_row()
  places[2] = point(-50.0, 0.0)
  glide = Glide(deal(1), places, Slide { bowl: :ash, bearing: 180_000, speed: 60 })
  expect glide.after(glide.bumps[0].second).gap_count() == 0 and gaps(glide) == []
}

test "a bowl that's stopped dead has none, though it's bumped again at once" {
  var places = in_a_row()
  places[2] = point(-50.0, 0.0)
  slide = Slide { bowl: :ash, bearing: each(0, 1, 100), speed: 60 }
  glide = Glide(Load([0, 6, 1, 1, 1, 1]), places, slide)
  expect glide.after(glide.bumps[0].first).gap_count() == 0 and gaps(glide) == [(:brick, 60.0)]
}

// The marks as the rules ask for them, going by the page's own words for the slide.
fn expect_true_marks(glide: Glide, places: [Point]) {
  paces = paces_of(glide)
  if not forecast(places, glide.slide).describe().ends_with("directly.") {
    expect paces.is_empty()
    return
  }

  met = [glide.bumps[0].first.bowl, glide.bumps[0].second.bowl]
  expect paces.map(pace => pace.trail.bowl) == met.filter(bowl => {
    leg = glide.path(bowl)[1]
    flashes = List.filled_by(25, flash => F64(flash)).count(it => leg.start <= it <= leg.end)
    flashes < 2 and leg.velocity.step().length() >= 0.5
  })

  for pace in paces {
    leg = glide.path(pace.trail.bowl)[1]
    [from, to] = pace.marks
    expect pace.trail.leg == 1 and distance(to - from, leg.velocity.step()) < 1e-6
    expect (from - leg.from).cross(pace.course()).abs() < 1e-6
    expect distance(from, leg.from) < 65.0

    // The picture's edge is at 550, and 40 mm is 10 pixels on the smallest phone.
    expect from.length() < 510.001 and to.length() < 510.001
  }

  if paces is [one, other] {
    expect one.marks.all(mark => other.marks.all(it => distance(mark, it) > 40.0))
  }
}

test "marks show how a direct hit's bowls really left it, in any game" (
  number: u16,
  turns: [CloseTurn; 7],
) {
  glides = game_of(number, turns.map(it => CloseTurn { ..it, is_wide: false }.turn()))
  for at, glide in glides {
    expect_true_marks(glide, resting_places(scatter(number), glides[..at]))
  }
}

test "marks stay in sight and apart, for every hit on a bowl at the rim" {
  counts: List<Pearls> = [0, 1, 2, 3, 4, 5, 6]
  (speed, angle, clearance) = (each(40, 70), each(0.0, 0.5, 1.0), each(0.0, 12.0, 31.0, 60.0))
  var places = in_a_row()
  places[2] = point(reach - clearance, 0.0)
  places[1] = places[2] - heading(angle) * 200.0
  slide = Slide { bowl: :brick, bearing: bearing_of(heading(angle)), speed }
  for sliding in counts {
    for struck in counts {
      expect_true_marks(Glide(Load([sliding, struck, 1, 1, 1, 1]), places, slide), places)
    }
  }
}

test "marks run from the hit, and are set back only as far as they must be" {
  // Brick weighs 7, and sends the empty Cobalt off at 122.5. It follows at 52.5.
  marks = [380.0, 452.0].map(x => {
    var places = in_a_row()
    places[2] = point(x, 0.0)
    glide = Glide(Load([6, 0, 1, 1, 1, 1]), places, Slide { bowl: :brick, bearing: 0, speed: 70 })
    paces_of(glide).flat_map(pace => pace.marks.map(mark => mark.x.to_fixed(1))).join(" ")
  })

  expect marks == ["284.0 336.5 380.0 502.5", "291.5 344.0 387.5 510.0"]
}
