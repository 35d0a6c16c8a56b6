// What the slides have shown so far.
import icons { Icon }
import /site/src/sheet { most_slides }
import /site/src/state/level
import /site/src/state/playback
import /site/src/state/settings { Help }
import /site/src/state/study
import /site/src/wording
import ./bumps { Bumps }
import ./close_up { CloseUp }
import ./copy_button { CopyButton }
import ./help { Introduction }

pub view Notebook() {
  <section class="paper light notebook" aria-label="Notebook">
    <header>
      <h2>"Notebook"</h2>
      <CopyButton/>
      <select aria-label="How much help" value={level.shown} on.change={level.choose(value)}>
        for help in Help.all { <option value={help.name}>{help.title}</option> }
      </select>
    </header>
    if level.hold == :for_the_seal {
      <p class="by-hand" role="status">
        <Icon name={icons.stamp}/>"This pool is played by hand, for its seal."
      </p>
    }
    <Slides/>
    if study.glide is some(glide) and study.entry is some(entry) {
      <CloseUp glide={glide} entry={entry}/>
    } else if study.glide is not none {
      <p class="missed">"No bowls met while the lamp was flashing."</p>
    } else {
      <Introduction/>
    }
    if not study.entries.is_empty() { <Bumps/> }
    if level.gives_readings {
      <p class="ways" class.settled={study.ways == 1}>{wording.ways(study.ways)}</p>
    }
  </section>
}

view Slides() {
  live is_playing = playback.playing is not none

  <div class="slides">
    <span class="muted">"Slides"</span>
    for index in 0..most_slides {
      <button
        class="plain number"
        aria-label="Show slide {index + 1}"
        aria-pressed={index == study.slide}
        class.unused={index >= study.slide_count}
        disabled={index >= study.slide_count or @is_playing}
        on.click={study.choose_slide(index)}
      >
        "{index + 1}"
      </button>
    }
    <button
      class="icon ghost small"
      aria-label="Replay"
      data-tip="Replay this slide"
      disabled={not study.can_replay}
      on.click={
        study.replay()
        Window.scroll_into_view("stage")
      }
    >
      <Icon name={icons.play}/>
    </button>
  </div>
}
