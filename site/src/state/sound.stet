// The ring of china.
import browser
import /site/src/chime { Tone }
import /site/src/glide { Bump }
import ./settings

// A browser allows sound only after a click or a key press, so this is made for the first tone.
var audio: AudioContext? = none

pub fn clink(bump: Bump) {
  for tone in chime.clink(bump) { ring(tone) }
}

pub fn fanfare() {
  for tone in chime.fanfare() { ring(tone) }
}

fn ring(tone: Tone) {
  if settings.is_muted { return }
  if @audio is none and window.supports("AudioContext") { @audio = AudioContext() }
  context = @audio else return
  start = context.current_time + tone.delay

  // A bowl's overtone is out of tune with its pitch, and dies away sooner.
  for (ratio, share, seconds) in [(1.0, 1.0, 1.1), (2.76, 0.4, 0.3)] {
    oscillator = OscillatorNode(context, frequency: tone.pitch * ratio)
    volume = GainNode(context)
    volume.gain.set_value_at_time(tone.loudness * share, start)
    volume.gain.exponential_ramp_to_value_at_time(0.0001, start + seconds)
    oscillator.connect(volume)
    volume.connect(context.destination)
    oscillator.start(start)
    oscillator.stop(start + seconds)
  }
}
