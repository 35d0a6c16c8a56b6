// The notebook's entries, one for each bump that the lamp caught.
import ./clues { Clue, clue_from, lit_bumps }
import ./glide { Bump, Glide }
import ./plane { Point, point }
import ./sheet { Sheet }

// `label` is like "2c", for the second slide's third bump. `tag_place` is where that's painted.
pub data Entry { slide: Int, label: Text, tag_place: Point, bump: Bump, clue: Clue? }

// A tag is this many pixels wide and high. They're painted in order, so a later one lies on top.
pub const tag_size = point(24.0, 16.0)

pub fn entries_for(glides: [Glide]) -> List<Entry> {
  var entries = List<Entry>()
  for slide, glide in glides {
    for at, bump in lit_bumps(glide) {
      label = "{slide + 1}{letters(at)}"
      clue = clue_from(glide, bump)
      entries.push(Entry { slide, label, tag_place: beside(glide, bump), bump, clue })
    }
  }

  entries
}

// After z come aa, bb and so on.
fn letters(index: Int) -> Text { "{Char(u8(97 + index % 26))}".repeat(1 + index / 26) }

// A tag goes to one side of the bump, where it's less likely to cover a dot.
fn beside(glide: Glide, bump: Bump) -> Point {
  contact = glide.place_of(bump)
  side = (glide.after(bump.first).from - contact).normalize_or_zero().perpendicular()
  contact + side * (if side.dot(contact) > 0.0 { -50.0 } else { 50.0 })
}

pub type Fit = unmeasured | unwritten | balanced | unbalanced

// Whether the counts that the player has written agree with a bump.
pub fn fit(sheet: Sheet, entry: Entry) -> Fit {
  clue = entry.clue else return :unmeasured
  first = sheet.count_for(clue.first) else return :unwritten
  second = sheet.count_for(clue.second) else return :unwritten
  if clue.allows(first, second) { :balanced } else { :unbalanced }
}
