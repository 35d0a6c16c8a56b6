// The ring of china. A bowl's note goes by its name, so that it gives no weight away.
import browser
import /site/src/bowls { Bowl }
import /site/src/collision { millimeter }
import /site/src/glide { Bump }
import ./settings

// These are on a pentatonic scale, so any two sound well together.
table pitch_of(bowl: Bowl) -> F64 {
  :ash    => 523.25
  :brick  => 587.33
  :cobalt => 659.26
  :damson => 783.99
  :ember  => 880.0
  :fern   => 1046.5
  :gold   => 1174.66
}

// A browser allows sound only after a click or a key press, so this is made for the first note.
var audio: AudioContext? = none

pub fn clink(bump: Bump) {
  hardness = F64(bump.first.kick + bump.second.kick) / F64(120 * millimeter)
  for party in [bump.first, bump.second] { ring(party.bowl, 0.0, 0.01 + 0.09 * min(hardness, 1.0)) }
}

pub fn fanfare() {
  for at, bowl in Bowl.all { ring(bowl, 0.18 * F64(at), 0.07) }
}

fn ring(bowl: Bowl, delay: F64, loudness: F64) {
  if settings.is_muted { return }
  if @audio is none and window.supports("AudioContext") { @audio = AudioContext() }
  context = @audio else return
  start = context.current_time + delay

  // A bowl's overtone is out of tune with its note, and dies away sooner.
  for (ratio, share, seconds) in [(1.0, 1.0, 1.1), (2.76, 0.4, 0.3)] {
    tone = OscillatorNode(context, frequency: pitch_of(bowl) * ratio)
    volume = GainNode(context)
    volume.gain.set_value_at_time(loudness * share, start)
    volume.gain.exponential_ramp_to_value_at_time(0.0001, start + seconds)
    tone.connect(volume)
    volume.connect(context.destination)
    tone.start(start)
    tone.stop(start + seconds)
  }
}
