// Laying the ruler on the trails.
import ./bowls { Bowl }
import ./glide { Glide, Party, last_flash }
import ./pace { Pace, paces_of }
import ./plane { Point, distance, distance_from_segment, pool_radius }
import ./readings { Reading }

// One leg of one bowl's path. Its pace marks are a stretch of their own, since they aren't a whole
// number of flashes from any dot that it has.
pub data Stretch { bowl: Bowl, leg: Int, is_paced: Bool = false }

pub data Dot { stretch: Stretch, flash: Int }

// One end of the ruler, which may be on a dot.
pub data End { place: Point, dot: Dot? = none }

pub data Measurement { from: End, to: End }

// The ruler takes pace marks for the two dots of a trail.
pub fn ends_of(pace: Pace) -> List<End> {
  stretch = Stretch { bowl: pace.bowl, leg: pace.leg, is_paced: true }
  List.filled_by(2, flash => End { place: pace.marks[flash], dot: Dot { stretch, flash } })
}

fn dots_on(glide: Glide, stretch: Stretch) -> List<End> {
  if stretch.is_paced {
    return paces_of(glide).flat_map(ends_of).filter(end => end.dot?.stretch == stretch)
  }

  leg = glide.path(stretch.bowl)[stretch.leg]
  var ends = List<End>()
  if leg.velocity.is_still() { return ends }
  for flash in leg.first_dot()..=leg.last_dot() {
    ends.push(End { place: leg.place_at(F64(flash)), dot: Dot { stretch, flash } })
  }

  ends
}

// What there is to measure of a bowl as it leaves a bump.
pub fn stretch_after(glide: Glide, party: Party) -> Stretch {
  (bowl, leg) = (party.bowl, party.leg + 1)
  Stretch { bowl, leg, is_paced: has_marks(glide, bowl, leg) }
}

fn has_marks(glide: Glide, bowl: Bowl, leg: Int) -> Bool {
  paces_of(glide).any(pace => pace.bowl == bowl and pace.leg == leg)
}

// A bowl at a time, and in the order of its path.
fn all_stretches(glide: Glide) -> List<Stretch> {
  var stretches = List<Stretch>()
  for bowl in Bowl.all {
    for leg in 0..glide.path(bowl).size {
      stretches.push(Stretch { bowl, leg })
      if has_marks(glide, bowl, leg) { stretches.push(Stretch { bowl, leg, is_paced: true }) }
    }
  }

  stretches
}

pub fn all_dots(glide: Glide) -> List<End> {
  all_stretches(glide).flat_map(stretch => dots_on(glide, stretch))
}

// The nearest dot within `slack` of a place, or else the place itself. Where trails cross, a dot on
// the `preferred` stretch wins.
pub fn snap(glide: Glide?, place: Point, slack: F64, preferred: Stretch? = none) -> End {
  dots = if glide is some(shown) { all_dots(shown) } else { [] }
  nearest = dots
    .filter(end => distance(end.place, place) <= slack)
    .min_by(end => (end.dot?.stretch != preferred, distance(end.place, place)))
  nearest else End { place: place * (pool_radius / max(pool_radius, place.length())) }
}

// The ruler from a stretch's first dot to its last, if it has two.
pub fn along(glide: Glide, stretch: Stretch) -> Measurement? {
  dots = dots_on(glide, stretch)
  if dots.size < 2 { return none }
  Measurement { from: dots[0], to: dots[dots.size - 1] }
}

// The stretches that the ruler can be laid along.
fn measurable(glide: Glide) -> List<Stretch> {
  all_stretches(glide).filter(stretch => along(glide, stretch) is not none)
}

// The one of those that comes after `current`, or else the first.
pub fn next_stretch(glide: Glide, current: Stretch?) -> Stretch? {
  stretches = measurable(glide)
  next = if stretches.find_where(stretch => stretch == current) is some(at) { at + 1 } else { 0 }
  stretches.get(next) else try stretches.first()
}

// Which of those is within `slack` of a place. A dot counts before a line does, since a bowl often
// goes back along the same line.
pub fn stretch_near(glide: Glide, place: Point, slack: F64) -> Stretch? {
  stretches = measurable(glide)
  by_dot = stretches
    .flat_map(stretch => dots_on(glide, stretch))
    .filter(end => distance(end.place, place) <= slack)
    .min_by(end => distance(end.place, place))
  if by_dot?.dot is some(dot) { return dot.stretch }
  stretches
    .filter(stretch => distance_from_line(glide, stretch, place) <= slack)
    .min_by(stretch => distance_from_line(glide, stretch, place))
}

// A stretch's line is drawn from mark to mark, from turn to turn, or as far as the last flash.
fn distance_from_line(glide: Glide, stretch: Stretch, place: Point) -> F64 {
  if stretch.is_paced and along(glide, stretch) is some(pair) {
    return distance_from_segment(place, pair.from.place, pair.to.place)
  }

  leg = glide.path(stretch.bowl)[stretch.leg]
  distance_from_segment(place, leg.from, leg.place_at(min(leg.end, F64(last_flash))))
}

pub fn Measurement.length(self) -> F64 { distance(@from.place, @to.place) }

// The stretch that both ends are on, and the number of gaps between them.
pub fn Measurement.gaps(self) -> (Stretch, Int)? {
  (first, last) = (try @from.dot, try @to.dot)
  if first.stretch != last.stretch or first.flash == last.flash { return none }
  (first.stretch, (last.flash - first.flash).abs())
}

// What the ruler reads of that stretch. It's the same whichever way the ruler was drawn out.
pub fn Measurement.reading(self) -> (Stretch, Reading)? {
  (stretch, gaps) = try @gaps()
  is_forward = (try @from.dot).flash < (try @to.dot).flash
  step = if is_forward { @to.place - @from.place } else { @from.place - @to.place }
  (stretch, Reading(step, gaps))
}

pub fn Measurement.describe(self) -> Text {
  (stretch, reading) = @reading() else return "The ruler reads {@length().round()} mm."
  mover = if stretch.is_paced {
    "On pace marks, {stretch.bowl.title}"
  } else {
    "{stretch.bowl.title}"
  }

  gaps = reading.gaps.with_noun("gap", "gaps")
  course = if reading.course is some(degrees) { ", on a course of {degrees}°" } else { "" }
  "{mover} went {reading.length} mm in {gaps}: {reading.speed()} mm a flash{course}."
}
