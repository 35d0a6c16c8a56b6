// The buttons under the pool, which do all that a drag can.
import browser
import icons { Icon }
import /site/src/bowls { Bowl }
import /site/src/sheet { most_slides }
import /site/src/slide { degree, fastest, slowest }
import /site/src/state/aiming
import /site/src/state/game
import /site/src/state/playback
import /site/src/state/study
import /site/src/wording
import ./chip { Chip }

fn advice() -> Text {
  if playback.playing is not none { return "The lamp leaves a dot at every flash." }
  if study.ruler is some(ruler) { return ruler.describe() }
  if aiming.plan is some(plan) { return plan.describe() }
  if game.uncovered is some(load) {
    return "The lids are off. {wording.verdict(game.sheet, load)}"
  }

  if game.glides.size == most_slides {
    return "That was the last slide. Write your counts, and lift the lids."
  }

  "Drag a bowl to slide it, or tap a trail to measure it."
}

pub view Controls() {
  live has_no_plan = aiming.plan is none

  <div class="caption"><p class="advice" role="status">{advice()}</p></div>
  <div class="controls">
    <div class="picker" role="group" aria-label="Bowl to slide">
      for bowl in Bowl.all {
        <button
          class="plain"
          aria-label="Aim {bowl.title}"
          aria-pressed={aiming.plan?.slide.bowl == bowl}
          disabled={not aiming.can_aim}
          on.click={aiming.pick(bowl)}
        >
          <Chip bowl={bowl}/>
        </button>
      }
    </div>
    <div class="turns">
      <button
        class="icon ghost"
        aria-label="Turn left"
        disabled={@has_no_plan}
        on.click={aiming.turn(-degree)}
      >
        <Icon name={icons.rotate_ccw}/>
      </button>
      <button
        class="icon ghost"
        aria-label="Turn right"
        disabled={@has_no_plan}
        on.click={aiming.turn(degree)}
      >
        <Icon name={icons.rotate_cw}/>
      </button>
    </div>
    <label class="speed">
      <span>"Speed " <b>"{aiming.speed}"</b></span>
      <input
        type="range"
        aria-label="Speed"
        min={slowest}
        max={fastest}
        value={aiming.speed}
        on.input={aiming.set_speed(value)}
      />
    </label>
    <SlideButton/>
  </div>
}

// A press that scrolls the page can bring Slide under the finger, where a second tap would spend a
// slide. So it's then disabled for a moment.
view SlideButton() {
  var has_just_arrived = false

  fn watch(button: HTMLElement) {
    document.on_click(
      click => if not is_near(button, click) { hold_off(button, click) },
      capture: true,
    )
  }

  action hold_off(button: HTMLElement, click: MouseEvent) {
    restart if running

    _ = await Window.next_frame()
    @has_just_arrived = is_near(button, click)
    await sleep(1s)
    @has_just_arrived = false
  }

  <button
    class="primary"
    disabled={aiming.plan is none or @has_just_arrived}
    on.mount={watch(element)}
    on.click={aiming.launch()}
  >
    "Slide"
  </button>
}

// Two taps that are meant for one place may be this many pixels apart.
const tap_spread = 12.0

fn is_near(button: HTMLElement, click: MouseEvent) -> Bool {
  box = button.get_bounding_client_rect()
  box.left - tap_spread <= click.client_x <= box.right + tap_spread
    and box.top - tap_spread <= click.client_y <= box.bottom + tap_spread
}
