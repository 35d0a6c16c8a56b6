// The chosen bump: what the ruler reads on either side of it, and what that says about the weights.
import /site/src/entries { Entry }
import /site/src/figures { Figures, Motion, figures_for }
import /site/src/glide { Glide, Party, Trail }
import /site/src/paint/kicks { kick_color }
import /site/src/ruler { along }
import /site/src/state/game
import /site/src/state/level
import /site/src/state/study
import /site/src/wording
import ./balance { Balance }
import ./canvas { Canvas }
import ./chip { Chip }

pub view CloseUp(glide: Glide, entry: Entry) {
  live first = figures_for(game.sheet, glide, entry, entry.bump.first, level.gives_readings)
  live second = figures_for(game.sheet, glide, entry, entry.bump.second, level.gives_readings)

  <div class="close-up">
    <h3>"{entry.label} · {entry.bump.first.bowl.title} and {entry.bump.second.bowl.title}"</h3>
    <div class="plate" class.with-courses={not level.gives_readings}>
      if @first.kick is not none or @second.kick is not none {
        <Canvas
          picture={:kicks(@first.kick, @second.kick)}
          role="img"
          aria-label="Each bowl's velocity before and after, and the kick between them"
        />
      }
      <BowlFigures glide={glide} party={entry.bump.first} figures={@first}/>
      <BowlFigures glide={glide} party={entry.bump.second} figures={@second}/>
    </div>
    <Lesson entry={entry}/>
  </div>
}

view Lesson(entry: Entry) {
  if entry.clue is some(clue) {
    match level.shown {
      :balance => {
        <p class="lesson">{wording.comparison(clue)}</p>
        <Balance clue={clue}/>
      }
      :readings => <p class="lesson">"(1 + pearls) × kick is the same for both bowls."</p>
      :ruler => {
        <p class="lesson">
          "Press a speed to measure it. A bowl weighs 1 + its pearls, and weight × kick is the same for both."
        </p>
      }
    }
  } else {
    <p class="lesson">"A bowl left too few dots here to measure its kick."</p>
  }
}

view BowlFigures(glide: Glide, party: Party, figures: Figures) {
  (before, after) = (glide.trail_before(party), glide.trail_after(party))

  // Pace marks are measured as the speed after their hit, and not as the one before the next bump.
  has_dots_before = along(glide, before) is some(laid) and not laid.is_paced()
  has_any_after = along(glide, after) is not none

  <div class="readings">
    <Chip bowl={party.bowl}/>
    <TrailFigure
      name="before"
      trail={before}
      motion={figures.before}
      can_measure={has_dots_before}
    />
    <TrailFigure name="after" trail={after} motion={figures.after} can_measure={has_any_after}/>
    if figures.kick is some(kick) {
      <span class="reading" style.color={kick_color(party.bowl)}>
        <small>"kick"</small><b>"{kick.size}"</b>
      </span>
    }
  </div>
}

// A speed that comes from dots or pace marks is a button, which lays the ruler along them.
// Its course is written only for a player who works by hand.
view TrailFigure(name: Literal, trail: Trail, motion: Motion?, can_measure: Bool) {
  shown = motion?.speed else if can_measure { "?" } else { "–" }
  course = if motion?.course is some(degrees) and not level.gives_readings {
    " on {degrees}°"
  } else {
    ""
  }

  if can_measure {
    <button
      class="plain reading {name}"
      aria-label="{trail.bowl.title} {name}: {shown}{course}. Measure it"
      on.click={
        study.measure(trail)
        Window.scroll_into_view("stage")
      }
    >
      <small>{name}</small><b>{shown}</b><span class="course">{course}</span>
    </button>
  } else {
    <span class="reading {name}">
      <small>{name}</small><b>{shown}</b><span class="course">{course}</span>
    </span>
  }
}
