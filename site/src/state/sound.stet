// The ring of china.
import browser
import /site/src/chime { Note }
import /site/src/glide { Bump }
import ./settings

// A browser allows sound only after a click or a key press, so this is made for the first note.
var audio: AudioContext? = none

pub fn clink(bump: Bump) {
  for note in chime.clink(bump) { ring(note) }
}

pub fn fanfare() {
  for note in chime.fanfare() { ring(note) }
}

fn ring(note: Note) {
  if settings.is_muted { return }
  if @audio is none and window.supports("AudioContext") { @audio = AudioContext() }
  context = @audio else return
  start = context.current_time + note.delay

  // A bowl's overtone is out of tune with its note, and dies away sooner.
  for (ratio, share, seconds) in [(1.0, 1.0, 1.1), (2.76, 0.4, 0.3)] {
    tone = OscillatorNode(context, frequency: note.pitch * ratio)
    volume = GainNode(context)
    volume.gain.set_value_at_time(note.loudness * share, start)
    volume.gain.exponential_ramp_to_value_at_time(0.0001, start + seconds)
    tone.connect(volume)
    volume.connect(context.destination)
    tone.start(start)
    tone.stop(start + seconds)
  }
}
