type Pool = Int where 1 <= it <= 3

// A sheet as README.md describes it.
data Paper {
  slides: List<Slide> = [],
  counts: List<Pearls?> = [0, none, none, none, none, none, none],
  is_lifted: Bool = false,
}

test "a logbook agrees with a plain sheet of paper for each pool" (moves: List<(Pool, Move)>) {
  var logbook = Logbook(), papers = List.filled(4, Paper {})
  for (number, move) in moves {
    logbook.play(number, move)
    logbook = json.decode<Logbook>(json.encode(logbook))
    edit paper = papers[number]
    match move {
      :add(slide) => if not paper.is_lifted and paper.slides.size < 7 { paper.slides.push(slide) }
      :write(bowl, count) => if not paper.is_lifted and bowl != :ash {
        paper.counts[Int(bowl)] = count
      }
      :lift_lids => paper.is_lifted = true
    }

    for pool in 1..=3 {
      sheet = logbook.sheet_for(pool)
      expect Paper { slides: sheet.slides, counts: sheet.counts, is_lifted: sheet.is_lifted }
        == papers[pool]
    }
  }
}

test "a save that breaks one rule of the sheet is refused" {
  nudge = `{"bowl":"ash","bearing":0,"speed":40}`
  sheet = `{"slides":[SLIDES],"counts":[0,1,2,3,4,5,6],"is_lifted":false}`
  with_slides = `{"sheets":[[1,SHEET]],"latest":1}`.replace("SHEET", sheet)
  fair = with_slides.replace("SLIDES", List.filled(7, nudge).join(","))
  expect json.try_decode<Logbook>(fair) is not none
  for (from, to) in [
    (`"slides":[`, "\"slides\":[{nudge},"), ("[0,1,", "[1,1,"), ("5,6]", "5,7]"), ("5,6]", "5]"),
    (":40", ":39"), (":40", ":71"), ("[[1,", "[[0,"),
  ] {
    expect json.try_decode<Logbook>(fair.replace(from, to)) is none
  }
}

test "the next pool after the last one is the first that's unfinished" {
  var logbook = Logbook()
  logbook.play(1, :lift_lids)
  logbook.play(2, :write(:brick, 1))
  expect logbook.next_unfinished(last_pool) == 2
}
