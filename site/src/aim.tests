import ./bowls { deal }
import ./glide { Glide }
import ./layout { scatter }
import ./plane { point }
import ./sample_games { in_a_row }

const rightward = Slide { bowl: :ash, bearing: 0, speed: 60 }

fn described(pointer: Point) -> Text {
  forecast(in_a_row(), toward(in_a_row(), rightward, pointer)).describe()
}

test "a near miss snaps to a direct hit, and a wider one doesn't" {
  expect described(point(-150.0, 10.0)) == "Ash will hit Brick directly."

  // This line passes 47.1 from Brick's center, and the sine of 29 degrees is about 47.1 / 96.
  expect described(point(-150.0, 48.0)) == "Ash will glance off Brick at 29°."
  expect described(point(-450.0, 0.0)) == "Ash will meet the rim first."
}

test "a bowl that's hidden behind another isn't a target" {
  expect open_targets(in_a_row(), rightward) == [:brick, :damson, :fern, :ember, :gold]
}

test "the targets go round, from the nearest" {
  expect next_direct_hit(in_a_row(), rightward, none).bearing == 0
  expect next_direct_hit(in_a_row(), rightward, :brick).bearing == 57_082
  expect next_direct_hit(in_a_row(), rightward, :gold).bearing == 0
}

test "the forecast is where the slide really makes its first touch" (number: u16, slide: Slide) {
  expected = forecast(scatter(number), slide)
  glide = Glide(deal(number), scatter(number), slide)
  expect distance(glide.path(slide.bowl)[1].from, expected.contact) < 0.001
  if expected.struck is some(target) {
    expect [glide.bumps[0].first.bowl, glide.bumps[0].second.bowl].has(target)
  }
}

test "a press picks the bowl under it" {
  expect bowl_at(in_a_row(), point(-110.0, 0.0), 0.0) == :brick
  expect bowl_at(in_a_row(), point(-90.0, 0.0), 0.0) is none
  expect bowl_at(in_a_row(), point(-90.0, 0.0), 20.0) == :brick
}
