// The sentence and the controls under the pool. A drag can aim more finely than these buttons do.
import browser
import icons { Icon }
import /site/src/bowls { Bowl }
import /site/src/ruler { longest_sentence }
import /site/src/sheet { most_slides }
import /site/src/slide { degree, fastest, slowest }
import /site/src/state/aiming
import /site/src/state/game
import /site/src/state/playback
import /site/src/state/stray_slides
import /site/src/state/study
import /site/src/wording
import ./chip { Chip }

// None of these may be longer than `longest_sentence`, which is all the room that they have.
fn advice() -> Text {
  if playback.playing is not none { return "The lamp leaves a dot at every flash." }
  if study.ruler is some(ruler) { return ruler.describe() }
  if aiming.plan is some(plan) { return plan.describe() }
  if game.uncovered is some(load) {
    return "The lids are off. {wording.verdict(game.sheet, load)}"
  }

  if game.glides.size == most_slides {
    return "That was the last slide. Write your counts, and lift the lids."
  }

  "Drag a bowl to slide it, or tap a trail to measure it."
}

pub view Controls() {
  live has_no_plan = aiming.plan is none

  <div class="caption" data-longest={longest_sentence}>
    <p class="advice" role="status">{advice()}</p>
  </div>
  <div class="controls">
    <div class="picker" role="group" aria-label="Bowl to slide">
      for bowl in Bowl.all {
        <button
          class="plain"
          aria-label="Aim {bowl.title}"
          aria-pressed={aiming.plan?.slide.bowl == bowl}
          disabled={not aiming.can_aim}
          on.click={aiming.pick(bowl)}
        >
          <Chip bowl={bowl}/>
        </button>
      }
    </div>
    <div class="turns">
      <button
        class="icon ghost"
        aria-label="Turn left"
        disabled={@has_no_plan}
        on.click={aiming.turn(-degree)}
      >
        <Icon name={icons.rotate_ccw}/>
      </button>
      <button
        class="icon ghost"
        aria-label="Turn right"
        disabled={@has_no_plan}
        on.click={aiming.turn(degree)}
      >
        <Icon name={icons.rotate_cw}/>
      </button>
    </div>
    <label class="speed">
      <span>"Speed " <b>"{aiming.speed}"</b></span>
      <input
        type="range"
        aria-label="Speed"
        min={slowest}
        max={fastest}
        value={aiming.speed}
        on.input={aiming.set_speed(value)}
      />
    </label>
    <button
      class="primary"
      disabled={@has_no_plan or stray_slides.has_slide_just_arrived}
      on.mount={stray_slides.set_slide_button(element)}
      on.click={aiming.launch()}
    >
      "Slide"
    </button>
  </div>
}
