import ./plane { heading, point }

test "a course runs clockwise from the top of the picture" {
  steps = [point(0.0, -5.0), point(5.0, 0.0), point(0.0, 5.0), point(-5.0, 0.0), point(-3.0, -4.0)]
  expect steps.map(course_of) == [0, 90, 180, 270, 323]
}

test "a course is to the nearest degree, and is never 360" {
  courses = [359.4, 359.6, 0.4, 0.6].map(it => course_of(heading((it - 90.0).to_radians())))
  expect courses == [359, 0, 0, 1]
}

test "a length of 0 mm has no course" {
  expect Reading(point(0.49, 0.0), 3) == Reading { length: 0, gaps: 3, course: none }
  expect Reading(point(0.5, 0.0), 3) == Reading { length: 1, gaps: 3, course: 90 }
}
