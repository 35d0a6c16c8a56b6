// All that the player has done in one pool. The rest of a game is worked out from this.
import json { Json }
import ./bowls { Bowl, Load, Pearls, bowl_count, known_empty }
import ./glide { Trail }
import ./readings { Reading }
import ./slide { Slide }

pub const most_slides = 7

pub type Sheet {
  pub readonly slides: List<Slide>,
  pub readonly counts: List<Pearls?>,
  pub readonly is_lifted: Bool,
  pub readonly readings: Map<Trail, Reading> = Map(),
  pub readonly is_by_hand: Bool = false,
}
  claim if @is_by_hand { @slides.size > 0 }
  claim @slides.size <= most_slides
  claim @counts.size == bowl_count and @counts[Int(known_empty)] == some(0)
  claim every method { @follows(old self) }

pub Sheet is Json { omits_defaults = true }

// No slide is ever taken back or changed, a reading gives way only to one over more gaps, a pool
// that's begun never comes to be by hand, and nothing at all changes once the lids are off.
pub spec fn Sheet.follows(self, earlier: Sheet) -> Bool {
  earlier.slides.size <= @slides.size
    and @slides[..earlier.slides.size] == earlier.slides
    and (every trail, was in earlier.readings {
      @readings.get(trail) is some(now) and (now == was or now.gaps > was.gaps)
    })
    and (if @is_by_hand { earlier.is_by_hand or earlier.slides.is_empty() })
    and if earlier.is_lifted { self == earlier }
}

pub fn Sheet.new() -> Sheet {
  claim result.slides.is_empty() and not result.is_lifted and result.readings.is_empty()
  claim every bowl: Bowl { bowl == known_empty or result.count_for(bowl) is none }

  Sheet { slides: [], counts: [0, none, none, none, none, none, none], is_lifted: false }
}

// The count that the player has written down for a bowl.
pub fn Sheet.count_for(self, bowl: Bowl) -> Pearls? { @counts[Int(bowl)] }

pub fn Sheet.written_total(self) -> Int { @counts.sum(count => Int(count else 0)) }

pub fn Sheet.blank_count(self) -> Int { @counts.count(count => count is none) }

pub fn Sheet.can_slide(self) -> Bool { not @is_lifted and @slides.size < most_slides }

// A pool is played by hand if its first slide is made with "Ruler only".
pub fn Sheet.add(edit self, slide: Slide, is_ruler_only: Bool = false) {
  spec is_added = not old @is_lifted and old @slides.size < most_slides
  claim if is_added {
    identical(self, Sheet { ..old self, slides: @slides, is_by_hand: @is_by_hand })
  }

  claim @is_by_hand == if is_added and @slides.size == 1 { is_ruler_only } else { old @is_by_hand }
  claim if is_added { @slides == old @slides + [slide] } else { identical(self, old self) }

  if not @can_slide() { return }
  if @slides.is_empty() { @is_by_hand = is_ruler_only }
  @slides.push(slide)
}

// Writing none rubs a count out.
pub fn Sheet.write(edit self, bowl: Bowl, count: Pearls?) {
  claim if old @is_lifted { identical(self, old self) }
  claim if not old @is_lifted and bowl != known_empty { @count_for(bowl) == count }
  claim every other: Bowl { other == bowl or @count_for(other) == old @count_for(other) }
  claim identical(self, Sheet { ..old self, counts: @counts })

  if not @is_lifted and bowl != known_empty { @counts[Int(bowl)] = count }
}

pub fn Sheet.would_note(self, trail: Trail, reading: Reading) -> Bool {
  claim result
    == (not @is_lifted
      and 0 <= trail.slide < @slides.size
      and if @readings.get(trail) is some(kept) { kept.gaps < reading.gaps })

  most_gaps = @readings.get(trail).map(kept => Int(kept.gaps)) else 0
  not @is_lifted and 0 <= trail.slide < @slides.size and reading.gaps > most_gaps
}

pub fn Sheet.note(edit self, trail: Trail, reading: Reading) {
  spec is_noted = (old self).would_note(trail, reading)
  claim if is_noted { @readings.get(trail) == reading } else { identical(self, old self) }
  claim every other: Trail {
    other == trail or @readings.get(other) == (old @readings).get(other)
  }

  claim identical(self, Sheet { ..old self, readings: @readings })

  if @would_note(trail, reading) { @readings[trail] = reading }
}

// Whether a right answer would still earn the seal, and more help would cost it.
pub fn Sheet.is_seal_at_stake(self) -> Bool { @is_by_hand and not @is_lifted }

pub fn Sheet.give_up_seal(edit self) {
  claim identical(self, Sheet { ..old self, is_by_hand: old @is_by_hand and old @is_lifted })

  if not @is_lifted { @is_by_hand = false }
}

pub fn Sheet.lift_lids(edit self) {
  claim identical(self, Sheet { ..old self, is_lifted: true })

  @is_lifted = true
}

pub fn Sheet.is_right(self, load: Load, bowl: Bowl) -> Bool {
  @count_for(bowl) == load.pearls_in(bowl)
}

// What the player is told of a load: its total, and the whole of it once the lids are off.
pub data Told { total: Int, uncovered: Load? }

pub fn Sheet.told_of(self, load: Load) -> Told {
  claim result.total == load.total
  claim if @is_lifted { result.uncovered == some(load) }

  Told { total: load.total, uncovered: if @is_lifted { load } else { none } }
}

// While the lids are on, two loads with one total can't be told apart, whatever counts are tried.
pub proof fn lids_hide_the_counts(sheet: Sheet, load: Load, other: Load) {
  require not sheet.is_lifted, load.total == other.total

  claim sheet.told_of(load) == sheet.told_of(other)
  claim sheet.stars(load) == sheet.stars(other)
  claim sheet.has_seal(load) == sheet.has_seal(other)
}

pub const slides_for_three_stars = 2
pub const slides_for_two_stars = 4

pub type Stars = Int where 0 <= it <= 3

pub fn Sheet.stars(self, load: Load) -> Stars {
  claim (result > 0)
    == (@is_lifted and every bowl: Bowl { @count_for(bowl) == some(load.pearls_in(bowl)) })
  claim (result == 3) == (result > 0 and @slides.size <= 2)
  claim (result >= 2) == (result > 0 and @slides.size <= 4)

  if not @is_lifted or Bowl.all.any(bowl => not @is_right(load, bowl)) { return 0 }
  stars_for(@slides.size)
}

// What a right answer earns after so many slides.
pub fn stars_for(slide_count: Size) -> Stars {
  if slide_count <= slides_for_three_stars { return 3 }
  if slide_count <= slides_for_two_stars { 2 } else { 1 }
}

pub fn Sheet.has_seal(self, load: Load) -> Bool {
  claim result
    == (@is_by_hand
      and @is_lifted
      and every bowl: Bowl { @count_for(bowl) == some(load.pearls_in(bowl)) })

  @is_by_hand and @stars(load) > 0
}

// If a pool was ever free of "Ruler only", with a slide to see and its lids on, it never gets the
// seal. `history` is its sheet from then on, after each move.
pub proof fn more_help_costs_the_seal(history: [Sheet], load: Load) {
  require history.size > 0, every at in 1..history.size { history[at].follows(history[at - 1]) }
  require history[0].slides.size > 0, not history[0].is_lifted, not history[0].is_seal_at_stake()

  spec last = history[history.size - 1]
  claim not last.has_seal(load) and not last.is_by_hand and last.slides.size > 0

  if history.size > 1 { more_help_costs_the_seal(history[..history.size - 1], load) }
}
