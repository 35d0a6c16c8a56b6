// What the ruler says of a trail.
import json { Json }
import ./plane { Point, angle_of, heading }

// The way a bowl moved, in degrees clockwise from the top of the picture.
pub type Course = Int where 0 <= it < 360

pub fn course_of(direction: Point) -> Course {
  (angle_of(direction).to_degrees() + 90.0).round_half_ceiling().to_int_clamped().floor_mod(360)
}

pub fn direction_of(course: Course) -> Point { heading(F64(course - 90).to_radians()) }

pub type Gaps = Int where it >= 1

// `length` is in whole millimeters, and a length of 0 has no course.
pub data Reading { length: Size, gaps: Gaps, course: Course? }
  where (course is none) == (length == 0)

pub Reading is Json

// `step` runs from the earlier dot to the later.
pub fn Reading.new(step: Point, gaps: Gaps) -> Reading {
  length = step.length().round().to_int_clamped()
  Reading { length, gaps, course: if length > 0 { course_of(step) } else { none } }
}

// In millimeters a flash, as it's written wherever it's shown.
pub fn Reading.speed(self) -> Text { quotient(@length, @gaps) }

// One whole number over another, written to a tenth. A float would hold some halves a little low.
pub fn quotient(top: Size, bottom: Int) -> Text {
  tenths = nearest_tenths(top, bottom)
  "{tenths / 10}.{tenths % 10}"
}

fn nearest_tenths(top: Size, bottom: Int) -> Int {
  require bottom >= 1

  // It's within half a tenth of the true quotient, and a half rounds up.
  claim -bottom < 2 * (result * bottom - 10 * top) <= bottom

  (20 * Int(top) / bottom + 1) / 2
}
