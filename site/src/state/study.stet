// The slide and the bump that the player is looking at, and the ruler that's laid on the trails.
import /site/src/clues { ways_to_load }
import /site/src/entries { Entry, entries_for }
import /site/src/glide { Glide, Trail }
import /site/src/lid_layout { lid_places }
import /site/src/pace { Pace, paces_of }
import /site/src/paint/water { span }
import /site/src/ruler { Measurement, along, along_next }
import /site/src/tags { Tag, tags_for }
import ./game
import ./playback

var chosen_slide: Int? = none
var chosen_label: Text? = none

// A measurement only means something on the trails that it was taken from.
var laid: (Glide?, Measurement)? = none

// A slide isn't written up until it has been watched to its end, nor are any that another tab adds
// meanwhile.
pub live slide_count = if playback.playing is some(playing) and playback.is_first_showing {
  playing.index.clamp(0, game.glides.size)
} else {
  game.glides.size
}

pub live entries = entries_for(game.glides[..@slide_count])
pub live ways = ways_to_load(game.total, @entries.filter_map(it => it.clue))

pub live slide = @chosen_slide else (@slide_count - 1)
pub live glide = game.glides.get(@slide)
pub live paces: List<Pace> = @glide.map(it => paces_of(it)) else []
live slide_entries = @entries.filter(it => it.slide == @slide)
pub live entry: Entry? = @slide_entries.min_by(it => (it.label != @chosen_label, it.clue is none))

var pool_width = 0

pub fn set_pool_width(pixels: Int) { @pool_width = pixels }

// The size of one CSS pixel in the pool's millimeters, or 0 until the pool is on the screen.
pub live pixel = if @pool_width > 0 { span / F64(@pool_width) } else { 0.0 }

// The lids and the tags are laid out once, so that they, the picture and the pointer all agree.
pub live lids = lid_places(game.places, @paces, @pixel)

pub live tags: List<Tag> = if @glide is some(glide) and @pixel > 0.0 {
  tags_for(glide, @slide_entries, game.places, @lids, @pixel)
} else {
  []
}

pub live ruler: Measurement? = if @laid is some((on, measurement)) and on == @glide {
  measurement
} else {
  none
}

pub fn choose_slide(index: Int) {
  @chosen_slide = index
  @chosen_label = none
  @laid = none
}

pub fn choose_bump(label: Str) {
  chosen = @entries.first_where(it => it.label == label) else return
  choose_slide(chosen.slide)
  @chosen_label = label
}

pub live can_replay = @glide is not none and not playback.is_first_showing

pub fn replay() {
  if @can_replay { playback.play(@slide, is_replay: true) }
}

pub fn lay_ruler(measurement: Measurement?) { @laid = measurement.map(it => (@glide, it)) }

// Notes what the ruler reads, if it's on two dots of one trail.
pub fn note_reading() {
  (trail, reading) = @ruler?.reading() else return
  game.note(trail, reading)
}

pub fn measure(trail: Trail) {
  lay_ruler(along(@glide else return, trail))
  note_reading()
}

pub fn measure_next() {
  lay_ruler(along_next(@glide else return, @ruler) else return)
  note_reading()
}

task start_afresh {
  restart on game.places, @slide_count

  @chosen_slide = none
  @chosen_label = none
  @laid = none
}
