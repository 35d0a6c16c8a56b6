import ./entries { entries_for }
import ./sample_games { CloseTurn, game_of, measured_by_key }

test "the table gives a bump's kicks just when both bowls have one, and gives the same" (
  number: u16,
  turns: [CloseTurn; 3],
  presses: u8,
  gives_readings: Bool,
) {
  glides = game_of(number, turns.map(it => it.turn()))
  sheet = measured_by_key(glides, presses: Int(presses % 16))
  for entry in entries_for(glides) {
    glide = glides[entry.slide]
    [first, second] = [entry.bump.first, entry.bump.second].map(party => {
      figures_for(sheet, glide, entry, party, gives_readings)
    })[..] else panic("a bump has two bowls")

    text = kicks_text(sheet, glide, entry, gives_readings)
    if first.kick is some(one) and second.kick is some(other) {
      expect text == "{one.size} : {other.size}"
    } else {
      expect not text.contains(":")
    }

    // The notebook has a clue's two kicks just when it can read all four speeds.
    if gives_readings {
      speeds = [first.before, first.after, second.before, second.after]
      expect speeds.all(it => it is not none) == (entry.clue is not none)
      expect first.kick?.size == entry.clue?.first_kick
      expect second.kick?.size == entry.clue?.second_kick
    }
  }
}
