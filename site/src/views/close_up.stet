// The chosen bump: what the ruler reads on either side of it, and what that says about the weights.
import /site/src/clues { readable_speeds }
import /site/src/entries { Entry }
import /site/src/glide { Glide, Party, Trail }
import /site/src/hand { figure_for, working_for }
import /site/src/paint/kicks { Change, kick_color }
import /site/src/ruler { along }
import /site/src/state/game
import /site/src/state/settings
import /site/src/state/study
import /site/src/wording
import ./balance { Balance }
import ./canvas { Canvas }
import ./chip { Chip }

// A bowl's arrows, and the figure that's written under them.
data Kick { change: Change, size: Int }

// `size` is what the bump's clue has for this bowl.
fn kick_of(glide: Glide, entry: Entry, party: Party, size: Int?) -> Kick? {
  bowl = party.bowl
  if settings.gives_readings {
    (before, after) = (glide.before(party).velocity.step(), glide.after(party).velocity.step())
    return Kick { change: Change { bowl, before, after }, size: try size }
  }

  working = try working_for(game.sheet, glide, entry, party)
  (before, after) = (working.before.step(), working.after.step())
  Kick { change: Change { bowl, before, after }, size: working.kick() }
}

pub view CloseUp(glide: Glide, entry: Entry) {
  live first = entry.bump.first
  live second = entry.bump.second
  live first_kick = kick_of(glide, entry, @first, entry.clue?.first_kick)
  live second_kick = kick_of(glide, entry, @second, entry.clue?.second_kick)

  <div class="close-up">
    <h3>"{entry.label} · {@first.bowl.title} and {@second.bowl.title}"</h3>
    <div class="plate" class.with-courses={not settings.gives_readings}>
      if @first_kick is not none or @second_kick is not none {
        <Canvas
          picture={:kicks(@first_kick?.change, @second_kick?.change)}
          role="img"
          aria-label="Each bowl's velocity before and after, and the kick between them"
        />
      }
      <Readings glide={glide} entry={entry} party={@first} kick={@first_kick?.size}/>
      <Readings glide={glide} entry={entry} party={@second} kick={@second_kick?.size}/>
    </div>
    <Lesson entry={entry}/>
  </div>
}

view Lesson(entry: Entry) {
  if entry.clue is some(clue) {
    match settings.help {
      :balance => {
        <p class="lesson">{wording.comparison(clue)}</p>
        <Balance clue={clue}/>
      }
      :readings => <p class="lesson">"(1 + pearls) × kick is the same for both bowls."</p>
      :ruler => {
        <p class="lesson">
          "Press a speed to measure it. A bowl weighs 1 + its pearls, and weight × kick is the same for both."
        </p>
      }
    }
  } else {
    <p class="lesson">"A bowl left too few dots here to measure its kick."</p>
  }
}

view Readings(glide: Glide, entry: Entry, party: Party, kick: Int?) {
  live speeds = readable_speeds(glide, party)

  <div class="readings">
    <Chip bowl={party.bowl}/>
    <Speed name="before" glide={glide} trail={glide.trail_before(party)} speed={@speeds.0}/>
    <Speed name="after" glide={glide} trail={glide.trail_after(party)} speed={@speeds.1}/>
    if kick is some(size) {
      <span class="reading" style.color={kick_color(party.bowl)}>
        <small>"kick"</small><b>"{size}"</b>
      </span>
    }
  </div>
}

// A speed that comes from dots or pace marks is a button, which lays the ruler along them.
// `speed` is the notebook's own figure, which isn't shown with "Ruler only".
view Speed(name: Literal, glide: Glide, trail: Trail, speed: Int?) {
  if trail.leg >= glide.path(trail.bowl).size { return }

  // Pace marks give the speed after their hit, and not the one before the next bump.
  can_measure = along(glide, trail) is some(laid) and (name == "after" or not laid.is_paced())
  (shown, course) = if settings.gives_readings {
    (speed.map(it => "{it}") else "–", "")
  } else if figure_for(game.sheet, glide, trail) is some(figure) {
    (figure.speed(), figure.course().map(degrees => " on {degrees}°") else "")
  } else {
    (if can_measure { "?" } else { "–" }, "")
  }

  if can_measure {
    <button
      class="plain reading {name}"
      aria-label="{trail.bowl.title} {name}: {shown}{course}. Measure it"
      on.click={
        study.measure(trail)
        Window.scroll_into_view("stage")
      }
    >
      <small>{name}</small><b>{shown}</b><span class="course">{course}</span>
    </button>
  } else {
    <span class="reading {name}">
      <small>{name}</small><b>{shown}</b><span class="course">{course}</span>
    </span>
  }
}
