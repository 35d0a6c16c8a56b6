// What the browser keeps: a sheet for each pool that has been played.
import json { Json }
import ./bowls { Bowl, Pearls, deal, known_empty }
import ./glide { Trail }
import ./readings { Reading }
import ./sheet { Sheet }
import ./slide { Slide }

pub const last_pool = 999_999
pub type PoolNumber = Int where 1 <= it <= last_pool

// All that a player can do to a sheet.
pub type Move =
  | add(Slide, is_ruler_only: Bool)
  | write(Bowl, Pearls?)
  | note(Trail, Reading)
  | give_up_seal
  | lift_lids

pub type Logbook { sheets: Map<PoolNumber, Sheet> = Map(), pub readonly latest: PoolNumber = 1 }
  claim every method { @follows(old self) }

pub Logbook is Json

pub fn Logbook.new() -> Logbook { Logbook {} }

// A save's parts, before any has been checked.
data Parts { sheets: List<json.RawJson>, latest: json.RawJson? = none }
Parts is Json

pub fn is_damaged(save: Str) -> Bool { json.try_decode<Logbook>(save) is none }

// A sheet that breaks a rule is left out, so that it doesn't cost the player the others.
pub fn Logbook.from_save(save: Str) -> Logbook? {
  if json.try_decode<Logbook>(save) is some(whole) { return whole }
  parts = try json.try_decode<Parts>(save)
  sound = parts.sheets.filter_map(entry => json.try_decode<(PoolNumber, Sheet)>(entry.text()))
  latest = json.try_decode<PoolNumber>(parts.latest?.text() else "") else 1
  Logbook { sheets: Map.of(sound, entry => entry), latest }
}

// No pool's sheet is lost or replaced, so the lids never go back on and no slide is taken back.
pub spec fn Logbook.follows(self, earlier: Logbook) -> Bool {
  every number, sheet in earlier.sheets { @sheets.get(number) is some(now) and now.follows(sheet) }
}

pub fn Logbook.sheet_for(self, number: PoolNumber) -> Sheet { @sheets.get(number) else Sheet() }

pub fn Logbook.play(edit self, number: PoolNumber, move: Move) {
  spec before = (old self).sheet_for(number)
  claim match move {
    :add(slide, _) => if before.can_slide() { @sheet_for(number).slides == before.slides + [slide] }
    :write(bowl, count) => if not before.is_lifted and bowl != known_empty {
      @sheet_for(number).count_for(bowl) == count
    }
    :note(trail, reading) => if before.would_note(trail, reading) {
      @sheet_for(number).readings.get(trail) == reading
    }
    :give_up_seal => not @sheet_for(number).is_seal_at_stake()
    :lift_lids => @sheet_for(number).is_lifted
  }

  claim if move != :lift_lids { @sheet_for(number).is_lifted == before.is_lifted }
  claim if move is not :add(_, _) { @sheet_for(number).slides == before.slides }
  claim @sheet_for(number).is_by_hand == match move {
    :add(_, is_ruler_only) if before.slides.is_empty() and not before.is_lifted => is_ruler_only
    :give_up_seal if not before.is_lifted => false
    else => before.is_by_hand
  }

  claim every bowl: Bowl {
    move is :write(written, _) and written == bowl
      or @sheet_for(number).count_for(bowl) == before.count_for(bowl)
  }

  claim every trail: Trail {
    move is :note(noted, _) and noted == trail
      or @sheet_for(number).readings.get(trail) == before.readings.get(trail)
  }

  claim every other: PoolNumber {
    other == number or @sheets.get(other) == (old @sheets).get(other)
  }

  claim @latest == number

  @latest = number
  edit sheet = @sheets.get_or_insert(number, Sheet())
  match move {
    :add(slide, is_ruler_only) => sheet.add(slide, is_ruler_only: is_ruler_only)
    :write(bowl, count) => sheet.write(bowl, count)
    :note(trail, reading) => sheet.note(trail, reading)
    :give_up_seal => sheet.give_up_seal()
    :lift_lids => sheet.lift_lids()
  }
}

pub fn Logbook.stars_won(self) -> Int {
  @sheets.map((number, sheet) => Int(sheet.stars(deal(number)))).sum()
}

pub fn Logbook.seals_won(self) -> Int {
  @sheets.count((number, sheet) => sheet.has_seal(deal(number)))
}

// The first pool after `number` whose lids are still on. After the last pool comes the first.
pub fn Logbook.next_unfinished(self, number: PoolNumber) -> PoolNumber {
  var next: PoolNumber = number % last_pool + 1
  while next != number and @sheet_for(next).is_lifted { next = next % last_pool + 1 }
  next
}
