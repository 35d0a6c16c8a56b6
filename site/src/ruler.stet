// Laying the ruler on the trails.
import ./bowls { Bowl }
import ./glide { Glide, Trail, last_flash }
import ./pace { Pace, paces_of }
import ./plane { Point, distance, distance_from_segment, pool_radius }
import ./readings { Reading }

// One of a trail's dots, or one of its pace marks, which the ruler takes for two dots.
pub data Dot { trail: Trail, flash: Int, is_paced: Bool = false }

// One end of the ruler, which may be on a dot.
pub data End { place: Point, dot: Dot? = none }

pub data Measurement { from: End, to: End }

// Whether two ends are a whole number of gaps apart on one trail. Its pace marks are out of step
// with any dot that it has.
pub fn End.is_in_step_with(self, other: End?) -> Bool {
  @dot is some(ours)
    and other?.dot is some(theirs)
    and ours.trail == theirs.trail
    and ours.is_paced == theirs.is_paced
}

pub fn ends_of(pace: Pace) -> List<End> {
  List.filled_by(2, flash => End {
    place: pace.marks[flash],
    dot: Dot { trail: pace.trail, flash, is_paced: true },
  })
}

fn dots_on(glide: Glide, trail: Trail) -> List<End> {
  leg = glide.leg_of(trail)
  var ends = List<End>()
  if leg.velocity.is_still() { return ends }
  for flash in leg.first_dot()..=leg.last_dot() {
    ends.push(End { place: leg.place_at(F64(flash)), dot: Dot { trail, flash } })
  }

  ends
}

fn pace_on(paces: [Pace], trail: Trail) -> Pace? { paces.first_where(it => it.trail == trail) }

pub fn all_dots(glide: Glide) -> List<End> {
  paces = paces_of(glide)
  var ends = List<End>()
  for trail in glide.trails() {
    ends.append(dots_on(glide, trail))
    if pace_on(paces, trail) is some(pace) { ends.append(ends_of(pace)) }
  }

  ends
}

// The nearest dot within `slack` of a place, or else the place itself. Where trails cross, a dot
// wins if it's in step with the end that the ruler was drawn `from`.
pub fn snap(glide: Glide?, place: Point, slack: F64, from: End? = none) -> End {
  dots = if glide is some(shown) { all_dots(shown) } else { [] }
  nearest = dots
    .filter(end => distance(end.place, place) <= slack)
    .min_by(end => (not end.is_in_step_with(from), distance(end.place, place)))
  nearest else End { place: place * (pool_radius / max(pool_radius, place.length())) }
}

// What a whole trail is measured on: its pace marks if it has them, or else its dots.
fn row_on(glide: Glide, paces: [Pace], trail: Trail) -> List<End> {
  if pace_on(paces, trail) is some(pace) { ends_of(pace) } else { dots_on(glide, trail) }
}

fn from_end_to_end(row: [End]) -> Measurement? {
  if row.size < 2 { return none }
  Measurement { from: row[0], to: row[row.size - 1] }
}

// The ruler along a whole trail, if that can be measured.
pub fn along(glide: Glide, trail: Trail) -> Measurement? {
  from_end_to_end(row_on(glide, paces_of(glide), trail))
}

// The ruler along the trail after the one that it's `laid` on, or else along the first.
pub fn along_next(glide: Glide, laid: Measurement?) -> Measurement? {
  paces = paces_of(glide)
  rulers = glide.trails().filter_map(trail => from_end_to_end(row_on(glide, paces, trail)))
  current = rulers.find_where(it => it.from.is_in_step_with(laid?.from))
  next = if current is some(at) { at + 1 } else { 0 }
  rulers.get(next) else try rulers.first()
}

// Which trail that can be measured is within `slack` of a place. A dot counts before a line does,
// since a bowl often goes back along the same line.
pub fn trail_near(glide: Glide, place: Point, slack: F64) -> Trail? {
  paces = paces_of(glide)
  trails = glide.trails().filter(trail => row_on(glide, paces, trail).size >= 2)
  by_dot = trails
    .flat_map(trail => row_on(glide, paces, trail))
    .filter(end => distance(end.place, place) <= slack)
    .min_by(end => distance(end.place, place))
  if by_dot?.dot is some(dot) { return dot.trail }
  trails
    .filter(trail => distance_from_line(glide, paces, trail, place) <= slack)
    .min_by(trail => distance_from_line(glide, paces, trail, place))
}

// A trail's line is drawn from mark to mark, from turn to turn, or as far as the last flash.
fn distance_from_line(glide: Glide, paces: [Pace], trail: Trail, place: Point) -> F64 {
  if pace_on(paces, trail) is some(pace) {
    return distance_from_segment(place, pace.marks[0], pace.marks[1])
  }

  leg = glide.leg_of(trail)
  distance_from_segment(place, leg.from, leg.place_at(min(leg.end, F64(last_flash))))
}

pub fn Measurement.length(self) -> F64 { distance(@from.place, @to.place) }

pub fn Measurement.is_paced(self) -> Bool { @from.dot?.is_paced == true }

// The trail that both ends are on, and the number of gaps between them.
pub fn Measurement.gaps(self) -> (Trail, Int)? {
  (first, last) = (try @from.dot, try @to.dot)
  if not @from.is_in_step_with(@to) or first.flash == last.flash { return none }
  (first.trail, (last.flash - first.flash).abs())
}

// What the ruler reads of that trail. It's the same whichever way the ruler was drawn out.
pub fn Measurement.reading(self) -> (Trail, Reading)? {
  (trail, gaps) = try @gaps()
  is_forward = (try @from.dot).flash < (try @to.dot).flash
  step = if is_forward { @to.place - @from.place } else { @from.place - @to.place }
  (trail, Reading(step, gaps))
}

// This is shown under the pool, where room is kept for no more than `longest_sentence`.
pub fn Measurement.describe(self) -> Text {
  (trail, reading) = @reading() else return "The ruler reads {@length().round()} mm."
  course = reading.course.map(degrees => "{degrees}")
  sentence(@is_paced(), trail.bowl, "{reading.length}", reading.gaps, reading.speed(), course)
}

// The page keeps room for this, so that no sentence moves Slide under a finger.
pub const longest_sentence: Text = sentence(true, :damson, "000", 1, "000.0", "000")

fn sentence(is_paced: Bool, bowl: Bowl, length: Str, gaps: Int, speed: Str, course: Text?) -> Text {
  lead = if is_paced { "On pace marks, " } else { "" }
  went = "{bowl.title} went {length} mm in {gaps.with_noun("gap", "gaps")}"
  heading = if course is some(degrees) { ", on a course of {degrees}°" } else { "" }
  "{lead}{went}: {speed} mm a flash{heading}."
}
