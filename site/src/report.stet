// The notebook as plain text, to paste into a spreadsheet.
import ./bowls { Bowl, Pearls }
import ./entries { Entry }
import ./figures { Motion, figures_for }
import ./glide { Glide, Party }
import ./hand { Figure, figure_for, working_for }
import ./sheet { Sheet }
import ./wording

// One bowl's part in one bump.
data Row { label: Text, bowl: Bowl, before: Motion?, after: Motion?, kick: Int?, count: Pearls? }

// Whether a row is that bowl's in that bump, with the player's count and nothing that's ruled out.
spec fn Row.is_for(self, sheet: Sheet, entry: Entry, party: Party) -> Bool {
  @label == entry.label
    and @bowl == party.bowl
    and @count == sheet.count_for(party.bowl)
    and if entry.clue is none { @kick is none }
}

// Whether a row tells all that the player has measured or been given, and no more.
spec fn Row.is_by_hand(self, sheet: Sheet, glide: Glide, entry: Entry, party: Party) -> Bool {
  is_written_as(figure_for(sheet, glide, glide.trail_before(party)), @before)
    and is_written_as(figure_for(sheet, glide, glide.trail_after(party)), @after)
    and @kick == working_for(sheet, glide, entry, party)?.kick()
}

spec fn is_written_as(figure: Figure?, motion: Motion?) -> Bool {
  match figure {
    some(known) => motion is some(it) and it.speed == known.speed() and it.course == known.course()
    none => motion is none
  }
}

pub type Report { pool: Int, total: Int, rows: List<Row>, ways: Int? }

// `entries` and `ways` are the notebook's. Unless it `gives_readings`, it's at "Ruler only".
pub fn Report.new(
  pool: Int,
  total: Int,
  sheet: Sheet,
  glides: [Glide],
  entries: [Entry],
  ways: Int,
  gives_readings: Bool,
) -> Report {
  // Each bump has its two rows, in its turn, and there are no others.
  claim result.rows.size == 2 * entries.size
  claim every at, entry in entries {
    result.rows[2 * at].is_for(sheet, entry, entry.bump.first)
      and result.rows[2 * at + 1].is_for(sheet, entry, entry.bump.second)
  }

  // A copy is no way round "Ruler only".
  claim result.ways == if gives_readings { some(ways) } else { none }
  claim if not gives_readings {
    every at, entry in entries {
      result.rows[2 * at].is_by_hand(sheet, glides[entry.slide], entry, entry.bump.first)
        and result.rows[2 * at + 1].is_by_hand(sheet, glides[entry.slide], entry, entry.bump.second)
    }
  }

  var rows = List<Row>()
  for entry in entries {
    glide = glides[entry.slide]
    rows.push(row_for(sheet, glide, entry, entry.bump.first, gives_readings))
    rows.push(row_for(sheet, glide, entry, entry.bump.second, gives_readings))
  }

  Report { pool, total, rows, ways: if gives_readings { ways } else { none } }
}

fn row_for(sheet: Sheet, glide: Glide, entry: Entry, party: Party, gives_readings: Bool) -> Row {
  figures = figures_for(sheet, glide, entry, party, gives_readings)
  Row {
    label: entry.label,
    bowl: party.bowl,
    before: figures.before,
    after: figures.after,
    kick: figures.kick?.size,
    count: sheet.count_for(party.bowl),
  }
}

type Cells = [Text; 8]

const headings: Cells = [
  "Bump", "Bowl", "Speed before", "Course before", "Speed after", "Course after", "Kick", "Count",
]

fn Row.cells(self) -> Cells {
  [
    @label,
    @bowl.title,
    @before?.speed else "",
    cell(@before?.course),
    @after?.speed else "",
    cell(@after?.course),
    cell(@kick),
    cell(@count),
  ]
}

fn cell(figure: Int?) -> Text { "{figure else return ""}" }

pub fn Report.text(self) -> Text {
  var text = "Pool {@pool}: {wording.pearls(@total)} in all\n{headings.join("\t")}\n"
  for row in @rows { text.add("{row.cells().join("\t")}\n") }
  if @ways is some(count) { text.add("{wording.ways(count)}\n") }
  text
}
