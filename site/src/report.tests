import ./bowls { deal }
import ./clues { ways_to_load }
import ./entries { entries_for }
import ./glide { last_flash, play_all }
import ./layout { scatter }
import ./sample_games { CloseTurn, direct_slide, first_glide, game_of, measured_by_key, unmeasured }
import ./slide { Slide }

fn glides_of(pool: Int, sheet: Sheet) -> List<Glide> {
  play_all(deal(pool), scatter(pool), sheet.slides)
}

// The lines of a copy, with a bar for each tab.
fn copy_of(pool: Int, sheet: Sheet, gives_readings: Bool) -> List<Text> {
  (total, glides) = (deal(pool).total, glides_of(pool, sheet))
  entries = entries_for(glides)
  ways = ways_to_load(total, entries.filter_map(entry => entry.clue))
  text = Report(pool, total, sheet, glides, entries, ways, gives_readings).text()
  expect text.ends_with("\n") and not text.contains("|")
  text.lines().map(line => line.replace("\t", "|"))
}

test "too few dots leave a speed, its course and the kicks empty" {
  expect copy_of(7, unmeasured([first_glide(7, direct_slide(7, :ash, :fern))]), true) == [
    "Pool 7: 22 pearls in all",
    "Bump|Bowl|Speed before|Course before|Speed after|Course after|Kick|Count",
    "1a|Ash|60|310|30|130|90|0",
    "1a|Fern|0||30|310|30|",
    "1b|Ember|0|||||",
    "1b|Fern|30|63||||",
    "1c|Ash|30|18||||0",
    "1c|Brick|0|||||",
    "1d|Damson|0|||||",
    "1d|Fern||||||",
    "826 ways to share the pearls still fit.",
  ]
}

test "by hand, a copy starts with what's given, and gains only what's measured" {
  glide = first_glide(223, direct_slide(223, :ash, :gold))
  expect copy_of(223, unmeasured([glide]), false)[2..] == [
    "1a|Ash|60|344|0||60|0",
    "1a|Gold|0|||||",
    "1b|Brick|0|||||",
    "1b|Gold||||||",
    "1c|Ash|0|||||0",
    "1c|Gold||||||",
  ]

  // Gold's pace marks serve 1b too, which still gets no kicks.
  expect copy_of(223, measured_by_key([glide], presses: 12), false)[2..] == [
    "1a|Ash|60|344|0||60|0",
    "1a|Gold|0||60.0|344|60|",
    "1b|Brick|0||30.0|341||",
    "1b|Gold|60.0|344|30.0|156||",
    "1c|Ash|0||28.9|172|29|0",
    "1c|Gold|30.0|156|8.3|82|29|",
  ]
}

test "the slid bowl has one course at every level, even on half a degree" {
  bearing = direct_slide(1, :ash, :brick).bearing / 1000 * 1000 + each(-4..4) * 1000 + 500
  sheet = unmeasured([first_glide(1, Slide { bowl: :ash, bearing, speed: each(40, 60, 70) })])
  given = "1a|Ash|{sheet.slides[0].speed}|{bearing / 1000 + 91}|"
  expect copy_of(1, sheet, each(true, false))[2].starts_with(given)
}

fn cells_of(lines: [Text]) -> List<List<Text>> {
  lines.map(line => line.split('|').list().map(part => "{part}"))
}

test "every bump is copied once, in the order that it happened, as two rows of bare figures" (
  pool: u16,
  turns: [CloseTurn; 7],
  gives_readings: Bool,
  presses: u8,
) {
  sheet = measured_by_key(game_of(pool, turns.map(it => it.turn())), presses: Int(presses % 16))
  lines = copy_of(pool, sheet, gives_readings)
  rows = cells_of(lines[2..lines.size - if gives_readings { 1 } else { 0 }])
  var at = 0
  for slide, glide in glides_of(pool, sheet) {
    for bump in glide.bumps.filter(it => it.time < F64(last_flash)).sorted_by(it => it.time) {
      expect rows[at][0].starts_with("{slide + 1}") and rows[at + 1][0] == rows[at][0]
      expect rows.count(row => row[0] == rows[at][0]) == 2
      expect rows[at][1] == bump.first.bowl.title and rows[at + 1][1] == bump.second.bowl.title
      at += 2
    }
  }

  expect rows.size == at
  for row in rows {
    expect row.size == 8 and row[2..].all(it => it.is_empty() or it.to_float() is not none)
    for speed in [2, 4] {
      expect row[speed + 1].is_empty() == ((row[speed].to_float() else 0.0) == 0.0)
    }
  }
}

// The notebook's own figures against the ruler's, which come from the dots.
test "the speeds and courses that are copied are those that the ruler reads" (
  pool: u16,
  turns: [CloseTurn; 3],
) {
  glides = game_of(pool, turns.map(it => it.turn()))
  read = cells_of(copy_of(pool, unmeasured(glides), true)[2..])
  for at, worked in cells_of(copy_of(pool, measured_by_key(glides), false)[2..]) {
    expect read[at][6].is_empty() == worked[6].is_empty()
    for column in [2, 4] {
      speed = read[at][column].to_float() else continue
      measured = worked[column].to_float() else panic("that trail can't be measured")
      expect speed.is_near(measured, 1.01) and read[at][column + 1] == worked[column + 1]
    }
  }
}
