// The chosen bump: what the ruler reads on either side of it, and what that says about the weights.
import /site/src/clues { speeds_of }
import /site/src/glide { Glide, Party }
import /site/src/measure { Stretch, stretch_after }
import /site/src/notes { Entry }
import /site/src/pace { is_in_direct_hit }
import /site/src/paint/kicks { Change }
import /site/src/state/settings
import /site/src/state/study
import /site/src/wording
import ./balance { Balance }
import ./canvas { Canvas }
import ./chip { Chip }

fn change_of(glide: Glide, party: Party) -> Change {
  (before, after) = (glide.before(party), glide.after(party))
  Change { bowl: party.bowl, before: before.velocity.step(), after: after.velocity.step() }
}

pub view CloseUp(glide: Glide, entry: Entry) {
  live first = entry.bump.first
  live second = entry.bump.second
  live clue = if settings.gives_readings { entry.clue } else { none }

  <div class="close-up">
    <h3>"{entry.label} · {@first.bowl.title} and {@second.bowl.title}"</h3>
    <div class="plate">
      if @clue is not none {
        <Canvas
          picture={:kicks(change_of(glide, @first), change_of(glide, @second))}
          role="img"
          aria-label="Each bowl's velocity before and after, and the kick between them"
        />
      }
      <Readings glide={glide} party={@first} kick={@clue?.first_kick}/>
      <Readings glide={glide} party={@second} kick={@clue?.second_kick}/>
    </div>
    <Lesson entry={entry}/>
  </div>
}

view Lesson(entry: Entry) {
  if entry.clue is some(clue) {
    match settings.help {
      :balance => {
        <p class="lesson">{wording.comparison(clue)}</p>
        <Balance clue={clue}/>
      }
      :readings => <p class="lesson">"(1 + pearls) × kick is the same for both bowls."</p>
      :ruler => {
        <p class="lesson">
          "Press a speed to measure it. What one bowl loses of (1 + pearls) × speed², the other gains."
        </p>
      }
    }
  } else {
    <p class="lesson">"A bowl left too few dots here to measure its kick."</p>
  }
}

view Readings(glide: Glide, party: Party, kick: Int?) {
  live speeds = speeds_of(glide, party)

  <div class="readings">
    <Chip bowl={party.bowl}/>
    <Speed
      name="before"
      glide={glide}
      stretch={Stretch { bowl: party.bowl, leg: party.leg }}
      speed={@speeds.0}
      needs_no_dots={party.leg == 0}
    />
    <Speed
      name="after"
      glide={glide}
      stretch={stretch_after(glide, party)}
      speed={@speeds.1}
      needs_no_dots={is_in_direct_hit(glide, party)}
    />
    if kick is some(size) {
      <span class="reading" style.color={party.bowl.color}>
        <small>"kick"</small><b>"{size}"</b>
      </span>
    }
  </div>
}

// A speed that comes from dots or pace marks is a button, which lays the ruler along them.
view Speed(name: Literal, glide: Glide, stretch: Stretch, speed: Int, needs_no_dots: Bool) {
  leg = glide.path(stretch.bowl).get(stretch.leg) else return
  shown = if settings.gives_readings { "{speed}" } else { "?" }

  if stretch.is_paced or (leg.gap_count() > 0 and not leg.velocity.is_still()) {
    <button
      class="plain reading {name}"
      aria-label="{stretch.bowl.title} {name}: {shown}. Measure it"
      on.click={
        study.measure(stretch)
        Window.scroll_into_view("stage")
      }
    >
      <small>{name}</small><b>{shown}</b>
    </button>
  } else {
    <span class="reading {name}">
      <small>{name}</small>
      <b>
        if needs_no_dots or leg.gap_count() > 0 { "{speed}" } else { "–" }
      </b>
    </span>
  }
}
