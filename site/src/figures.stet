// A bowl's figures in a bump, as the close-up, the table and the copy all show them. They're the
// notebook's own if it `gives_readings`, and otherwise just what the player has measured or been
// given. Nothing else chooses between the two.
import ./bowls { Bowl }
import ./clues { readable_speeds }
import ./entries { Entry }
import ./glide { Glide, Party, Trail }
import ./hand { figure_for, working_for }
import ./plane { Point }
import ./readings { Course, course_of }
import ./sheet { Sheet }

// A bowl's speed as it's written, and its course.
pub data Motion { speed: Text, course: Course? }

// A bowl's kick is the change from its velocity `before` to its velocity `after`.
pub data Kick { bowl: Bowl, before: Point, after: Point, size: Int }

// A figure is missing if there are too few dots for it, or if it's still to measure.
pub data Figures { before: Motion?, after: Motion?, kick: Kick? }

pub fn figures_for(
  sheet: Sheet,
  glide: Glide,
  entry: Entry,
  party: Party,
  gives_readings: Bool,
) -> Figures {
  (before, after) = (glide.trail_before(party), glide.trail_after(party))
  kick = kick_for(sheet, glide, entry, party, gives_readings)
  if gives_readings {
    speeds = readable_speeds(glide, party)
    Figures {
      before: read_motion(glide, before, speeds.0),
      after: read_motion(glide, after, speeds.1),
      kick,
    }
  } else {
    Figures {
      before: known_motion(sheet, glide, before),
      after: known_motion(sheet, glide, after),
      kick,
    }
  }
}

// What the table says of a bump's two kicks.
pub fn kicks_text(sheet: Sheet, glide: Glide, entry: Entry, gives_readings: Bool) -> Text {
  if entry.clue is none {
    return if gives_readings { "–" } else { "too few dots" }
  }

  first = kick_for(sheet, glide, entry, entry.bump.first, gives_readings) else return "to measure"
  second = kick_for(sheet, glide, entry, entry.bump.second, gives_readings) else return "to measure"
  "{first.size} : {second.size}"
}

fn kick_for(sheet: Sheet, glide: Glide, entry: Entry, party: Party, gives_readings: Bool) -> Kick? {
  bowl = party.bowl
  if gives_readings {
    clue = try entry.clue
    size = if bowl == clue.first { clue.first_kick } else { clue.second_kick }
    (before, after) = (glide.before(party).velocity.step(), glide.after(party).velocity.step())
    Kick { bowl, before, after, size }
  } else {
    working = try working_for(sheet, glide, entry, party)
    Kick { bowl, before: working.before.step(), after: working.after.step(), size: working.kick() }
  }
}

// The notebook's own figure for a trail whose speed it has read.
fn read_motion(glide: Glide, trail: Trail, speed: Int?) -> Motion? {
  claim (result is none) == (speed is none)
  claim if result is some(motion) { (motion.course is none) == (speed == 0) }

  if speed == 0 { return Motion { speed: "0", course: none } }

  // On half a degree, the slide's course and its velocity's might be rounded different ways.
  course = if trail.leg == 0 {
    glide.slide.course()
  } else {
    course_of(glide.leg_of(trail).velocity.step())
  }

  Motion { speed: "{try speed}", course }
}

fn known_motion(sheet: Sheet, glide: Glide, trail: Trail) -> Motion? {
  figure = try figure_for(sheet, glide, trail)
  Motion { speed: figure.speed(), course: figure.course() }
}
