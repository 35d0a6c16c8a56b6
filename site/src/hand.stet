// Working a bump by hand, from nothing but what the player has measured or been given.
import ./collision { millimeter }
import ./entries { Entry }
import ./glide { Glide, Party, Trail }
import ./plane { Point, middle }
import ./precision { to_millimeters }
import ./readings { Course, Reading, direction_of }
import ./sheet { Sheet }
import ./slide { Slide }

// What the player knows of a bowl's velocity on one trail.
pub type Figure = still | slid(Slide) | measured(Reading)

pub fn Figure.speed(self) -> Text {
  match self {
    :still => "0"
    :slid(slide) => "{slide.speed}"
    :measured(noted) => noted.speed()
  }
}

pub fn Figure.course(self) -> Course? {
  match self {
    :still => none
    :slid(slide) => slide.course()
    :measured(noted) => noted.course
  }
}

// This reads the speed back as it's written, so that a pencil would get the same kick.
pub fn Figure.step(self) -> Point {
  speed = @speed().to_float() else panic("a speed isn't a number")
  direction_of(@course() else return middle) * speed
}

// No aim is exact, so a bowl counts as stopped dead if the ruler would read 0 for a gap.
fn given(glide: Glide, trail: Trail) -> Figure? {
  if trail.leg == 0 and trail.bowl == glide.slide.bowl { return Figure.slid(glide.slide) }
  if to_millimeters(glide.leg_of(trail).velocity.speed()) == 0 { Figure.still } else { none }
}

// `glide` is the trail's slide, as it played out.
pub fn figure_for(sheet: Sheet, glide: Glide, trail: Trail) -> Figure? {
  spec is_slid = trail.leg == 0 and trail.bowl == glide.slide.bowl
  spec is_still = 2 * glide.path(trail.bowl)[trail.leg].velocity.speed().abs() < millimeter

  // Measuring changes nothing that's given.
  claim if is_slid { result == Figure.slid(glide.slide) }
  claim if not is_slid and is_still { result == Figure.still }

  // Of any other trail, the player learns just what has been noted.
  claim if not is_slid and not is_still {
    match sheet.readings.get(trail) {
      some(noted) => result == Figure.measured(noted)
      none => result is none
    }
  }

  given(glide, trail) else Figure.measured(try sheet.readings.get(trail))
}

// One bowl's half of a bump, once both of its figures are known.
pub data Working { before: Figure, after: Figure }

// A kick is often just on half a millimeter. Without this, it would round down on some courses.
const float_error = 1e-9

pub fn Working.kick(self) -> Int {
  ((@after.step() - @before.step()).length() + float_error).round().to_int_clamped()
}

// A bump with too few dots is never worked, even if pace marks gave the figure that it lacks.
pub fn working_for(sheet: Sheet, glide: Glide, entry: Entry, party: Party) -> Working? {
  claim if result is some(working) {
    entry.clue is not none
      and figure_for(sheet, glide, glide.trail_before(party)) == working.before
      and figure_for(sheet, glide, glide.trail_after(party)) == working.after
  }

  claim if result is none and entry.clue is not none {
    figure_for(sheet, glide, glide.trail_before(party)) is none
      or figure_for(sheet, glide, glide.trail_after(party)) is none
  }

  if entry.clue is none { return none }
  Working {
    before: try figure_for(sheet, glide, glide.trail_before(party)),
    after: try figure_for(sheet, glide, glide.trail_after(party)),
  }
}
