import ./plane { heading, point }

test "a course runs clockwise from the top of the picture" {
  steps = [point(0.0, -5.0), point(5.0, 0.0), point(0.0, 5.0), point(-5.0, 0.0), point(-3.0, -4.0)]
  expect steps.map(course_of) == [0, 90, 180, 270, 323]
}

test "a course is to the nearest degree, and is never 360" {
  courses = [359.4, 359.6, 0.4, 0.6].map(it => course_of(heading((it - 90.0).to_radians())))
  expect courses == [359, 0, 0, 1]
}

test "a length of 0 mm has no course" {
  expect Reading(point(0.49, 0.0), 3) == Reading { length: 0, gaps: 3, course: none }
  expect Reading(point(0.5, 0.0), 3) == Reading { length: 1, gaps: 3, course: 90 }
}

// Whether `written` has one decimal, and is the tenth that's nearest to `top` over `bottom`. Of two
// that are as near, it's the higher.
pub fn is_nearest_tenth(written: Str, top: Int, bottom: Int) -> Bool {
  (whole, decimals) = written.cut('.')
  tenths = "{whole}{decimals else ""}".to_int() else return false
  decimals?.size == 1 and -bottom < 2 * (tenths * bottom - 10 * top) <= bottom
}

test "every speed that the ruler can read is to the nearest tenth, and a half rounds up" {
  for length in 0..=1100 {
    for gaps in 1..=24 {
      expect is_nearest_tenth(Reading(point(F64(length), 0.0), gaps).speed(), length, gaps)
    }
  }
}
