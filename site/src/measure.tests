import ./plane { point }
import ./scenes { chain }

fn measured(from: Point, to: Point) -> Text {
  start = snap(chain(), from, 10.0)
  Measurement { from: start, to: snap(chain(), to, 10.0, preferred: start.dot?.stretch) }.describe()
}

test "the ruler along a stretch gives its speed" {
  measurement = along(chain(), Stretch { bowl: :brick, leg: 1 })
  expect measurement?.describe() == "Brick went 96 mm in 4 gaps: 24.0 mm a flash."
  expect along(chain(), Stretch { bowl: :brick, leg: 0 }) is none
}

test "the ruler's ends snap to dots, in either direction" {
  expect measured(point(-111.0, 3.0), point(-140.0, -4.0))
    == "Brick went 24 mm in 1 gap: 24.0 mm a flash."
}

test "dots on either side of a bump give a length, but no speed" {
  expect measured(point(-138.0, 0.0), point(-26.0, 0.0)) == "The ruler reads 112 mm."
}

test "the ruler measures open water, and stops at the rim" {
  expect measured(point(0.0, 100.0), point(30.0, 140.0)) == "The ruler reads 50 mm."
  expect measured(point(0.0, 100.0), point(0.0, 900.0)) == "The ruler reads 400 mm."
}

test "where a bowl goes back over its trail, the ruler keeps to the stretch that it began on" {
  // Ash leaves a dot at -336 on its way out, and another at -336 on its way back.
  expect measured(point(-300.0, 0.0), point(-336.0, 0.0))
    == "Ash went 36 mm in 1 gap: 36.0 mm a flash."
}
