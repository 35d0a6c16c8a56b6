import ./aim { forecast }
import ./bowls { Load, Pearls }
import ./entries { entries_for }
import ./figures { kicks_text }
import ./sample_games { CloseTurn, direct_slide, first_glide, game_of, measured_by_key, unmeasured }

fn measured(length: Size, gaps: Int, course: Course) -> Figure {
  :measured(Reading { length, gaps, course })
}

test "a kick is worked from the figures as they're written" {
  expect Working { before: measured(30, 1, 0), after: measured(40, 1, 90) }.kick() == 50

  // 199 mm in 19 gaps is 10.47 mm a flash, but it's written as 10.5.
  expect Working { before: :still, after: measured(199, 19, 40) }.kick() == 11
}

test "half a millimeter rounds up, on every course" {
  for course in 0..360 {
    before = measured(60, 1, course)
    expect Working { before: :still, after: measured(75, 2, course) }.kick() == 38
    expect Working { before, after: measured(85, 2, course) }.kick() == 18
    expect Working { before, after: measured(85, 2, (course + 180) % 360) }.kick() == 103
  }
}

test "the slid bowl's course is to the nearest degree, and is never 360" {
  courses = [0, 499, 500, 269_499, 269_500].map(bearing => {
    Figure.slid(Slide { bowl: :ash, bearing, speed: 60 }).course()
  })

  expect courses == [90, 90, 91, 359, 0]
}

fn table_of(sheet: Sheet, glide: Glide) -> List<Text> {
  entries_for([glide]).map(entry => kicks_text(sheet, glide, entry, false))
}

test "a bump with too few dots gets no kick, though pace marks gave the speed before it" {
  glide = first_glide(223, direct_slide(223, :ash, :gold))
  expect table_of(unmeasured([glide]), glide) == ["to measure", "too few dots", "to measure"]
  sheet = measured_by_key([glide])
  expect table_of(sheet, glide) == ["60 : 60", "too few dots", "29 : 29"]
  entry = entries_for([glide])[1]
  expect figure_for(sheet, glide, glide.trail_before(entry.bump.second))?.speed() == "60.0"
  expect working_for(sheet, glide, entry, entry.bump.second) is none
}

// A figure is off by up to half a millimeter and half a degree.
fn most_error(glide: Glide, party: Party) -> F64 {
  speeds =
    glide.before(party).velocity.step().length() + glide.after(party).velocity.step().length()
  1.5 + 0.009 * speeds
}

test "every bump that gives a clue can be worked by hand, to nearly its true kicks" (
  number: u16,
  turns: [CloseTurn; 7],
) {
  glides = game_of(number, turns.map(it => it.turn()))
  sheet = measured_by_key(glides)
  for entry in entries_for(glides) {
    glide = glides[entry.slide]
    for party in [entry.bump.first, entry.bump.second] {
      working = working_for(sheet, glide, entry, party)
      expect (working is none) == (entry.clue is none)
      kick = working?.kick() else continue
      expect F64(kick).is_near(F64(party.kick) / 1e6, most_error(glide, party))
    }
  }
}

// Brick is slid at Cobalt from 200 mm away, with the others out of their way.
fn direct_hit(sliding: Pearls, struck: Pearls, slide: Slide, miss: i32) -> Glide {
  ahead = slide.direction()
  var places = List.filled_by(7, at => ahead.perpendicular() * 300.0 + ahead * F64(100 * at - 300))
  (places[1], places[2]) = (ahead * -200.0, middle)
  var aimed = slide
  aimed.turn(miss)
  expect forecast(places, aimed).is_direct()
  Glide(Load([sliding, struck, 1, 1, 1, 1]), places, aimed)
}

// The least and the most that a bowl's kick can come to, over any number of gaps.
fn kick_range(glide: Glide, party: Party) -> (Int, Int) {
  entry = entries_for([glide])[0]
  var sheet = unmeasured([glide])
  var kicks = List.filled_by(24, at => {
    step = glide.after(party).velocity.step() * F64(at + 1)
    sheet.note(glide.trail_after(party), Reading(step, at + 1))
    working_for(sheet, glide, entry, party)?.kick() else panic("the hit can't be worked")
  })

  kicks.sort()
  (kicks[0], kicks[23])
}

test "in a direct hit one pearl changes both kicks, over however many gaps each is read" {
  set_time_limit(2m)

  // The misses are as wide as the page calls direct. At 30,500 a course is just on half a degree.
  (bearing, miss) = (each(0, 30_400, 30_500, 211_739), each(i32(0), 235, -235))
  for speed in 40..=70 {
    ranges = List.filled_by(49, code => {
      glide = direct_hit(code / 7, code % 7, Slide { bowl: :brick, bearing, speed }, miss)
      (kick_range(glide, glide.bumps[0].first), kick_range(glide, glide.bumps[0].second))
    })

    for other in 0..=6 {
      for light in 0..6 {
        // The heavier bowl is kicked less, and kicks the other more.
        (was, now) = (ranges[light * 7 + other], ranges[(light + 1) * 7 + other])
        expect now.0.1 < was.0.0 and now.1.0 > was.1.1
        (before, after) = (ranges[other * 7 + light], ranges[other * 7 + light + 1])
        expect after.1.1 < before.1.0 and after.0.0 > before.0.1
      }
    }
  }
}
