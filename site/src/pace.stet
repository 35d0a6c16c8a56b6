// Pace marks, which stand in for dots where a bowl turns again too soon after a direct hit.
import ./aim { forecast }
import ./bowls { Bowl }
import ./glide { Bump, Glide, Leg, Party, Trail }
import ./plane { Point, middle }
import ./precision { to_millimeters }

// Two marks, a flash apart, on the course of one trail.
pub data Pace { trail: Trail, marks: [Point; 2] }

pub fn Pace.course(self) -> Point { (@marks[1] - @marks[0]).normalize_or_zero() }

// A mark is a bar across the course, with an arm of this length to each side.
pub fn mark_arm(pixel: F64) -> F64 { max(13.0, 6.0 * pixel) }

// A bar's round ends take it a little beyond its arms.
pub fn mark_radius(pixel: F64) -> F64 { 1.2 * mark_arm(pixel) }

pub fn Pace.bar_at(self, mark: Point, pixel: F64) -> (Point, Point) {
  arm = @course().perpendicular() * mark_arm(pixel)
  (mark - arm, mark + arm)
}

// The first bump of a slide that was announced as direct.
fn direct_hit(glide: Glide) -> Bump? {
  places = Bowl.all.map(bowl => glide.path(bowl)[0].from)
  if forecast(places, glide.slide).is_direct() { try glide.bumps.first() } else { none }
}

pub fn is_in_direct_hit(glide: Glide, party: Party) -> Bool {
  direct_hit(glide) is some(hit) and (party == hit.first or party == hit.second)
}

// No aim is exact, so a bowl counts as stopped dead if the ruler would read 0 for a gap.
fn needs_marks(leg: Leg) -> Bool {
  leg.gap_count() == 0 and to_millimeters(leg.velocity.speed()) > 0
}

// A pair runs from where its bowl was at the hit, unless it has to be set back to stay in sight.
// The sliding bowl's pair then goes back with the struck bowl's, so that neither hides the other.
pub fn paces_of(glide: Glide) -> List<Pace> {
  hit = direct_hit(glide) else return []
  struck = if hit.first.bowl == glide.slide.bowl { hit.second } else { hit.first }
  excess = overshoot(glide.after(struck))
  [hit.first, hit.second].filter(party => needs_marks(glide.after(party))).map(party => {
    step = glide.after(party).velocity.step()
    course = step.normalize_or_zero()
    from = glide.after(party).from - course * course.dot(excess)
    Pace { trail: glide.trail_after(party), marks: [from, from + step] }
  })
}

// A mark may lie on the stones, but this far from the middle all of it is still in the picture.
// Only a struck bowl is fast enough to overshoot it.
const farthest_mark = 510.0

// How far past that a bowl would go in one flash, along its course.
fn overshoot(leg: Leg) -> Point {
  step = leg.velocity.step()
  course = step.normalize_or_zero()
  aside = leg.from.cross(course)
  room = (farthest_mark * farthest_mark - aside * aside).sqrt() - leg.from.dot(course)
  if step.length() > room { step - course * room } else { middle }
}
