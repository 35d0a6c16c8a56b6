// The notebook's entries, one for each bump that the lamp caught.
import ./clues { Clue, clue_from, lit_bumps }
import ./glide { Bump, Glide }
import ./sheet { Sheet }

// `label` is like "2c", for the second slide's third bump.
pub data Entry { slide: Int, label: Text, bump: Bump, clue: Clue? }

pub fn entries_for(glides: [Glide]) -> List<Entry> {
  var entries = List<Entry>()
  for slide, glide in glides {
    for at, bump in lit_bumps(glide) {
      label = "{slide + 1}{letters(at)}"
      clue = clue_from(glide, bump)
      entries.push(Entry { slide, label, bump, clue })
    }
  }

  entries
}

// After z come aa, bb and so on.
fn letters(index: Int) -> Text { "{Char(u8(97 + index % 26))}".repeat(1 + index / 26) }

pub type Fit = unmeasured | unwritten | balanced | unbalanced

// Whether the counts that the player has written agree with a bump.
pub fn fit(sheet: Sheet, entry: Entry) -> Fit {
  clue = entry.clue else return :unmeasured
  first = sheet.count_for(clue.first) else return :unwritten
  second = sheet.count_for(clue.second) else return :unwritten
  if clue.allows(first, second) { :balanced } else { :unbalanced }
}
