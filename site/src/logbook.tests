type Pool = Int where 1 <= it <= 3

// A sheet as README.md describes it.
data Paper {
  slides: List<Slide> = [],
  counts: List<Pearls?> = [0, none, none, none, none, none, none],
  is_lifted: Bool = false,
  measured: List<(Trail, Reading)> = [],
  began_with_ruler: Bool = false,
  has_taken_help: Bool = false,
}

// Every measurement is on the paper. The one that counts is a trail's first over the most gaps.
fn Paper.readings(self) -> Map<Trail, Reading> {
  var best = Map<Trail, Reading>()
  for (trail, reading) in @measured.sorted_by(((_, it)) => -it.gaps) {
    if not best.has(trail) { best[trail] = reading }
  }

  best
}

// Few enough trails and gaps that they come up again and again.
type Few = Int where 0 <= it <= 1
type Step = any_move(Move) | measure(slide: Few, leg: Few, length: u8, extra_gaps: Few)

fn Step.move(self) -> Move {
  match self {
    :any_move(move) => move
    :measure(slide, leg, length, extra_gaps) => :note(
      Trail { slide, bowl: :fern, leg },
      Reading { length: Int(length) + 1, gaps: 1 + extra_gaps, course: 310 },
    )
  }
}

test "a logbook agrees with a plain sheet of paper for each pool" (steps: List<(Pool, Step)>) {
  var logbook = Logbook(), papers = List.filled(4, Paper {})
  for (number, step) in steps {
    move = step.move()
    logbook.play(number, move)
    logbook = json.decode<Logbook>(json.encode(logbook))
    edit paper = papers[number]
    match move {
      :add(slide, is_ruler_only) => if not paper.is_lifted and paper.slides.size < 7 {
        paper.slides.push(slide)
        if paper.slides.size == 1 and is_ruler_only { paper.began_with_ruler = true }
      }
      :give_up_seal => if not paper.is_lifted and paper.slides.size > 0 {
        paper.has_taken_help = true
      }
      :write(bowl, count) => if not paper.is_lifted and bowl != :ash {
        paper.counts[Int(bowl)] = count
      }
      :note(trail, reading) => if not paper.is_lifted and 0 <= trail.slide < paper.slides.size {
        paper.measured.push((trail, reading))
      }
      :lift_lids => paper.is_lifted = true
    }

    for pool in 1..=3 {
      sheet = logbook.sheet_for(pool)
      expect (sheet.slides, sheet.counts, sheet.is_lifted)
        == (papers[pool].slides, papers[pool].counts, papers[pool].is_lifted)
      expect sheet.readings == papers[pool].readings()
      expect sheet.is_by_hand == (papers[pool].began_with_ruler and not papers[pool].has_taken_help)
    }
  }
}

test "a save that breaks one rule of the sheet counts as damaged" {
  nudge = `{"bowl":"ash","bearing":0,"speed":40}`
  sheet = `{"slides":[SLIDES],"counts":[0,1,2,3,4,5,6],"is_lifted":false}`
  with_slides = `{"sheets":[[1,SHEET]],"latest":1}`.replace("SHEET", sheet)
  fair = with_slides.replace("SLIDES", List.filled(7, nudge).join(","))
  expect not is_damaged(fair)
  for (from, to) in [
    (`"slides":[`, "\"slides\":[{nudge},"), ("[0,1,", "[1,1,"), ("5,6]", "5,7]"), ("5,6]", "5]"),
    (":40", ":39"), (":40", ":71"), ("[[1,", "[[0,"),
  ] {
    expect is_damaged(fair.replace(from, to))
  }
}

test "a save with a reading that no ruler gives counts as damaged" {
  var logbook = Logbook()
  logbook.play(1, :add(Slide { bowl: :ash, bearing: 0, speed: 40 }, false))
  logbook.play(1, Step.measure(0, 1, 29, 1).move())
  fair = json.encode(logbook)
  expect not is_damaged(fair)
  for (from, to) in [
    (":310", ":360"),
    (`"gaps":2`, `"gaps":0`),
    (":30,", ":0,"),
    (":30,", ":-1,"),
  ] {
    expect is_damaged(fair.replace(from, to))
  }
}

test "a seal is counted for each right answer by hand, and for nothing else" {
  var logbook = Logbook()
  for number in 1..=6 {
    logbook.play(number, :add(Slide { bowl: :ash, bearing: 0, speed: 40 }, number != 1))
    for bowl in Bowl.all {
      logbook.play(number, :write(bowl, deal(number).pearls_in(bowl)))
    }
  }

  logbook.play(2, :give_up_seal)
  logbook.play(3, :write(:gold, none))
  for number in 1..=5 { logbook.play(number, :lift_lids) }
  logbook.play(4, :give_up_seal)
  expect (logbook.seals_won(), logbook.stars_won()) == (2, 12)
}

test "the next pool after the last one is the first that's unfinished" {
  var logbook = Logbook()
  logbook.play(1, :lift_lids)
  logbook.play(2, :write(:brick, 1))
  expect logbook.next_unfinished(last_pool) == 2
}

type Harm = count | speed | eighth_slide | bowl | shape | number

// One pool's place in a save, with something wrong with it.
fn harmed(entry: Str, harm: Harm) -> Text {
  nudge = `{"bowl":"ash","bearing":0,"speed":40}`
  added = match harm {
    :count => return entry.replace(`"counts":[0`, `"counts":[7`)
    :shape => return "null"
    :number => return "[-{entry[1..]}"
    :speed => nudge.replace("40", "39")
    :bowl => nudge.replace("ash", "hazel")
    :eighth_slide => List.filled(8, nudge).join(",")
  }

  entry.replace(`"slides":[`, "\"slides\":[{added},").replace(",]", "]")
}

test "a save gives back every sound sheet and no other, whatever is wrong with the rest" (
  moves: List<(Pool, Move)>,
  harms: [Harm?; 3],
  latest: PoolNumber?,
) {
  var logbook = Logbook()
  for (number, move) in moves { logbook.play(number, move) }
  entries = logbook.sheets.map((number, sheet) => {
    entry = json.encode((number, sheet))
    if harms[number - 1] is some(harm) { harmed(entry, harm) } else { entry }
  })

  save = "\{\"sheets\":[{entries.join(",")}],\"latest\":{latest else 0}}"
  found = Logbook.from_save(save) else panic("the whole save was refused")
  expect found.latest == (latest else 1)
  for number in 1..=3 {
    is_sound = harms[number - 1] is none
    expect found.sheet_for(number) == if is_sound { logbook.sheet_for(number) } else { Sheet() }
  }
}
