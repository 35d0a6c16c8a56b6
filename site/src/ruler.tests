import ./bowls { Load }
import ./plane { point }
import ./sample_games { CloseTurn, chain, in_a_row, rulers_for }
import ./slide { Slide }

fn measured(from: Point, to: Point) -> Text {
  start = snap(chain(), from, 10.0)
  Measurement { from: start, to: snap(chain(), to, 10.0, from: start) }.describe()
}

test "the ruler along a trail gives its speed" {
  measurement = along(chain(), chain().trail(:brick, 1))
  expect measurement?.describe()
    == "Brick went 96 mm in 4 gaps: 24.0 mm a flash, on a course of 90°."
  expect along(chain(), chain().trail(:brick, 0)) is none
}

test "the ruler's ends snap to dots, in either direction" {
  expect measured(point(-111.0, 3.0), point(-140.0, -4.0))
    == "Brick went 24 mm in 1 gap: 24.0 mm a flash, on a course of 90°."
}

test "a bowl that has all but stopped has no course" {
  glide = Glide(Load([0, 1, 1, 1, 1, 1]), in_a_row(), Slide { bowl: :ash, bearing: 1, speed: 60 })
  words = along(glide, glide.trail(:ash, 1))?.describe() else panic("Ash is quite still")
  expect words.starts_with("Ash went 0 mm in ") and words.ends_with(" gaps: 0.0 mm a flash.")
}

test "dots on either side of a bump give a length, but no speed" {
  expect measured(point(-138.0, 0.0), point(-26.0, 0.0)) == "The ruler reads 112 mm."
}

test "the ruler measures open water, and stops at the rim" {
  expect measured(point(0.0, 100.0), point(30.0, 140.0)) == "The ruler reads 50 mm."
  expect measured(point(0.0, 100.0), point(0.0, 900.0)) == "The ruler reads 400 mm."
}

test "where a bowl goes back over its trail, the ruler keeps to the trail that it began on" {
  // Ash leaves a dot at -336 on its way out, and another at -336 on its way back.
  expect measured(point(-300.0, 0.0), point(-336.0, 0.0))
    == "Ash went 36 mm in 1 gap: 36.0 mm a flash, on a course of 270°."
}

// Brick leaves -150 at 60, and has left one dot, at -120, when Cobalt stops it at -100.
fn cut_short() -> Glide {
  var places = in_a_row()
  places[2] = point(-4.0, 0.0)
  Glide(Load([0, 0, 1, 1, 1, 1]), places, Slide { bowl: :ash, bearing: 0, speed: 60 })
}

fn dragged(glide: Glide, from: F64, to: F64) -> Text {
  start = snap(glide, point(from, 0.0), 25.0)
  end = snap(glide, point(to, 0.0), 25.0, from: start)
  Measurement { from: start, to: end }.describe()
}

test "pace marks are a trail of one gap, which their leg's one dot is no part of" {
  on_marks = "On pace marks, Brick went 60 mm in 1 gap: 60.0 mm a flash, on a course of 90°."
  expect dragged(cut_short(), -150.0, -90.0) == on_marks
  expect dragged(cut_short(), -90.0, -130.0) == on_marks
  expect dragged(cut_short(), -120.0, -90.0) == "The ruler reads 30 mm."
}

test "the line between pace marks can be tapped, even past where the bowl turned" {
  marks = cut_short().trail(:brick, 1)
  expect along(cut_short(), marks)?.is_paced() == true
  expect [-135.0, -96.0].all(x => trail_near(cut_short(), point(x, 2.0), 3.0) == marks)
  expect trail_near(cut_short(), point(-135.0, 4.0), 3.0) is none
}

test "the ruler never says more than the page keeps room for" (number: u16, turn: CloseTurn) {
  for laid in rulers_for(turn.turn().glide(number)) {
    expect laid.describe().char_count() <= longest_sentence.char_count()
  }
}
