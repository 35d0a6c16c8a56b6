// Plays a slide on the screen. Its outcome is already saved, so a reload loses only the show.
import /site/src/glide { coasting, halt_time, last_flash }
import ./game
import ./sound

const flashes_a_second = 7.0

// `index` is the slide's place on the sheet.
pub data Playing { index: Int, time: F64, is_replay: Bool }

pub var playing: Playing? = none

pub live is_first_showing = @playing?.is_replay == false

pub action play(index: Int, is_replay: Bool = false) {
  restart if running

  @playing = Playing { index, time: 0.0, is_replay }
  var elapsed = 0.0
  var last_frame = await Window.next_frame()
  while time_after(elapsed) < halt_time {
    @playing = Playing { index, time: time_after(elapsed), is_replay }
    now = await Window.next_frame()

    // A hidden tab gets no frames, so a long gap counts as a short one.
    step = min(now - last_frame, 250.0) / 1000.0 * flashes_a_second
    sound_bumps(index, time_after(elapsed), time_after(elapsed + step))
    elapsed += step
    last_frame = now
  }

  @playing = none
}

fn sound_bumps(index: Int, from: F64, until: F64) {
  glide = game.glides.get(index) else return
  for bump in glide.bumps {
    if from <= bump.time < until { sound.clink(bump) }
  }
}

// The glide's own time keeps pace until the last flash, and then slows evenly to a halt.
fn time_after(elapsed: F64) -> F64 {
  if elapsed <= F64(last_flash) { return elapsed }
  left = max(0.0, 1.0 - (elapsed - F64(last_flash)) / (2.0 * coasting))
  halt_time - coasting * left * left
}

task stop_on_leaving {
  restart on game.number

  play.stop()
  @playing = none
}
