// The notebook as plain text, to paste into a spreadsheet.
import ./bowls { Bowl, Pearls }
import ./clues { readable_speeds }
import ./entries { Entry }
import ./glide { Glide, Party, Trail }
import ./hand { Figure, figure_for, working_for }
import ./readings { Course, course_of }
import ./sheet { Sheet }
import ./wording

// A bowl's speed as the close-up writes it, and its course.
data Motion { speed: Text, course: Course? }

// One bowl's part in one bump.
data Row { label: Text, bowl: Bowl, before: Motion?, after: Motion?, kick: Int?, count: Pearls? }

// Whether a row is that bowl's in that bump, with the player's count and nothing that's ruled out.
spec fn Row.is_for(self, sheet: Sheet, entry: Entry, party: Party) -> Bool {
  @label == entry.label
    and @bowl == party.bowl
    and @count == sheet.count_for(party.bowl)
    and if entry.clue is none { @kick is none }
}

// Whether a row tells all that the player has measured or been given, and no more.
spec fn Row.is_by_hand(self, sheet: Sheet, glide: Glide, entry: Entry, party: Party) -> Bool {
  is_written_as(figure_for(sheet, glide, glide.trail_before(party)), @before)
    and is_written_as(figure_for(sheet, glide, glide.trail_after(party)), @after)
    and @kick == working_for(sheet, glide, entry, party)?.kick()
}

spec fn is_written_as(figure: Figure?, motion: Motion?) -> Bool {
  match figure {
    some(known) => motion is some(it) and it.speed == known.speed() and it.course == known.course()
    none => motion is none
  }
}

pub type Report { pool: Int, total: Int, rows: List<Row>, ways: Int? }

// `entries` and `ways` are the notebook's. Unless it `gives_readings`, it's at "Ruler only".
pub fn Report.new(
  pool: Int,
  total: Int,
  sheet: Sheet,
  glides: [Glide],
  entries: [Entry],
  ways: Int,
  gives_readings: Bool,
) -> Report {
  // Each bump has its two rows, in its turn, and there are no others.
  claim result.rows.size == 2 * entries.size
  claim every at, entry in entries {
    result.rows[2 * at].is_for(sheet, entry, entry.bump.first)
      and result.rows[2 * at + 1].is_for(sheet, entry, entry.bump.second)
  }

  // A copy is no way round "Ruler only".
  claim result.ways == if gives_readings { some(ways) } else { none }
  claim if not gives_readings {
    every at, entry in entries {
      result.rows[2 * at].is_by_hand(sheet, glides[entry.slide], entry, entry.bump.first)
        and result.rows[2 * at + 1].is_by_hand(sheet, glides[entry.slide], entry, entry.bump.second)
    }
  }

  var rows = List<Row>()
  for entry in entries {
    glide = glides[entry.slide]
    (first, second) = (entry.bump.first, entry.bump.second)
    if gives_readings {
      rows.push(read_row(sheet, glide, entry, first, entry.clue?.first_kick))
      rows.push(read_row(sheet, glide, entry, second, entry.clue?.second_kick))
    } else {
      rows.push(worked_row(sheet, glide, entry, first))
      rows.push(worked_row(sheet, glide, entry, second))
    }
  }

  Report { pool, total, rows, ways: if gives_readings { ways } else { none } }
}

// A row of the notebook's own readings. `kick` is what the bump's clue has for this bowl.
fn read_row(sheet: Sheet, glide: Glide, entry: Entry, party: Party, kick: Int?) -> Row {
  (before, after) = readable_speeds(glide, party)
  Row {
    label: entry.label,
    bowl: party.bowl,
    before: read_motion(glide, glide.trail_before(party), before),
    after: read_motion(glide, glide.trail_after(party), after),
    kick,
    count: sheet.count_for(party.bowl),
  }
}

fn read_motion(glide: Glide, trail: Trail, speed: Int?) -> Motion? {
  claim (result is none) == (speed is none)
  claim if result is some(motion) { (motion.course is none) == (speed == 0) }

  if speed == 0 { return Motion { speed: "0", course: none } }

  // On half a degree, the slide's course and its velocity's might be rounded different ways.
  course = if trail.leg == 0 {
    glide.slide.course()
  } else {
    course_of(glide.leg_of(trail).velocity.step())
  }

  Motion { speed: "{try speed}", course }
}

// A row of just what the player has measured or been given.
fn worked_row(sheet: Sheet, glide: Glide, entry: Entry, party: Party) -> Row {
  Row {
    label: entry.label,
    bowl: party.bowl,
    before: known_motion(sheet, glide, glide.trail_before(party)),
    after: known_motion(sheet, glide, glide.trail_after(party)),
    kick: working_for(sheet, glide, entry, party)?.kick(),
    count: sheet.count_for(party.bowl),
  }
}

fn known_motion(sheet: Sheet, glide: Glide, trail: Trail) -> Motion? {
  figure = try figure_for(sheet, glide, trail)
  Motion { speed: figure.speed(), course: figure.course() }
}

type Cells = [Text; 8]

const headings: Cells = [
  "Bump", "Bowl", "Speed before", "Course before", "Speed after", "Course after", "Kick", "Count",
]

fn Row.cells(self) -> Cells {
  [
    @label,
    @bowl.title,
    @before?.speed else "",
    cell(@before?.course),
    @after?.speed else "",
    cell(@after?.course),
    cell(@kick),
    cell(@count),
  ]
}

fn cell(figure: Int?) -> Text { "{figure else return ""}" }

pub fn Report.text(self) -> Text {
  var text = "Pool {@pool}: {wording.pearls(@total)} in all\n{headings.join("\t")}\n"
  for row in @rows { text.add("{row.cells().join("\t")}\n") }
  if @ways is some(count) { text.add("{wording.ways(count)}\n") }
  text
}
