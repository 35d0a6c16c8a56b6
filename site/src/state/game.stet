// The pool that's being played. Only its sheet is saved, and the rest is worked out from that.
import router
import storage
import widgets/toasts
import /site/src/bowls { Bowl, Pearls, deal }
import /site/src/glide { Trail, play_all, resting_places }
import /site/src/layout { scatter }
import /site/src/logbook { Logbook, Move, PoolNumber, is_damaged }
import /site/src/readings { Reading }
import /site/src/slide { Slide }

const save_key = "covered-bowls"

live saved = storage.slot(save_key, Logbook(), from_text: Logbook.from_save)

task tell_of_damage {
  if Storage.get(:local, save_key) is some(save) and is_damaged(save) {
    notice = "Some saved progress couldn't be read, so those pools start afresh."
    toasts.show(notice, kind: :warning, duration: 0s)
  }
}

// This is read just once, so that playing in another tab doesn't move this one to another pool.
var resumed = @saved.value.latest

pub live number: PoolNumber = number_in(router.query("pool")) else @resumed
pub live sheet = @saved.value.sheet_for(@number)
pub live stars_won = @saved.value.stars_won()
pub live seals_won = @saved.value.seals_won()
pub live next_number = @saved.value.next_unfinished(@number)

// The pools whose seals this tab has given up, though the save still has them at stake.
var unsaved_give_ups = Set<PoolNumber>()

pub live is_give_up_unsaved = @unsaved_give_ups.has(@number) and not @sheet.is_lifted

// The rest of the page learns of this only from what the player is told, and from the glides.
live load = deal(@number)
live told = @sheet.told_of(@load)
pub live total = @told.total
pub live uncovered = @told.uncovered

live slides = @sheet.slides
pub live glides = play_all(@load, scatter(@number), @slides)
pub live places = resting_places(scatter(@number), @glides)

fn number_in(query: Text?) -> PoolNumber? { PoolNumber.of(try (try query).to_int()) }

pub fn add_slide(slide: Slide, is_ruler_only: Bool) { record(:add(slide, is_ruler_only)) }

pub fn write(bowl: Bowl, count: Pearls?) { record(:write(bowl, count)) }

// A measurement that adds nothing isn't a move, so it saves nothing.
pub fn note(trail: Trail, reading: Reading) {
  if @sheet.would_note(trail, reading) { record(:note(trail, reading)) }
}

pub fn give_up_seal() {
  record(:give_up_seal)
  kept = Logbook.from_save(Storage.get(:local, save_key) else return) else return
  if kept.sheet_for(@number).is_seal_at_stake() { @unsaved_give_ups.add(@number) }
}

pub fn lift_lids() { record(:lift_lids) }

// This is the only way to change the logbook, as app.stet claims.
fn record(move: Move) {
  pool = @number
  @saved.change(it => it.play(pool, move))
  if not @saved.has_failed { @unsaved_give_ups.clear() }
}
