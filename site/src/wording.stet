// The sentences that sum up a sheet.
import ./bowls { Bowl, Load }
import ./clues { Clue }
import ./readings { quotient }
import ./sheet { Sheet }

pub fn pearls(count: Int) -> Text { count.with_noun("pearl", "pearls") }

pub fn tally(sheet: Sheet, total: Int) -> Text {
  left = total - sheet.written_total()
  blanks = sheet.blank_count()
  if left < 0 { return "That's {pearls(-left)} too many." }
  if blanks > 0 {
    return "{pearls(left)} left for {blanks.with_noun("bowl", "bowls")}."
  }

  if left > 0 { "That's {pearls(left)} too few." } else { "Your counts add up to {total}." }
}

// Why the player might not mean to lift the lids yet.
pub fn doubt(sheet: Sheet, total: Int) -> Text? {
  blanks = sheet.blank_count()
  if blanks > 0 {
    return "{blanks.with_noun("bowl has", "bowls have")} no count yet."
  }

  if sheet.written_total() == total { return none }
  "Your counts add up to {sheet.written_total()}, but there are {pearls(total)}."
}

pub fn verdict(sheet: Sheet, load: Load) -> Text {
  hidden = Bowl.all[1..]
  right = hidden.count(bowl => sheet.is_right(load, bowl))
  if right < hidden.size { return "{right} of {hidden.size} counts right." }
  "Solved in {sheet.slides.size.with_noun("slide", "slides")}!"
}

pub fn ways(count: Int) -> Text {
  if count == 1 {
    return "Only one way to share the pearls fits. You have enough to solve it."
  }

  "{count.with_commas()} ways to share the pearls still fit."
}

// Below this many millimeters, half a mark's error spoils a ratio.
const least_useful_kick = 5

pub fn comparison(clue: Clue) -> Text {
  (first, second) = (clue.first.title, clue.second.title)
  if min(clue.first_kick, clue.second_kick) < least_useful_kick {
    return "This was too faint a touch to say much."
  }

  if clue.first_kick == clue.second_kick {
    return "The kicks match, so the two weigh about the same."
  }

  (light, heavy) = if clue.first_kick > clue.second_kick {
    (first, second)
  } else {
    (second, first)
  }

  ratio = quotient(max(clue.first_kick, clue.second_kick), min(clue.first_kick, clue.second_kick))
  "{light} was kicked harder, so {heavy} weighs about {ratio} times as much."
}
