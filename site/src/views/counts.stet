// The sheet on which the player writes a count for each bowl, and is then marked.
import icons { Icon }
import /site/src/bowls { Bowl, Load, Pearls, known_empty, most_pearls }
import /site/src/sheet { slides_for_three_stars, slides_for_two_stars }
import /site/src/state/game
import /site/src/state/lids
import /site/src/state/playback
import /site/src/wording
import ./chip { Chip }

pub view Counts() {
  <section class="paper light counts" aria-label="Your counts">
    <h2><span class="total">"{game.total}"</span> " pearls in all"</h2>
    <p class="muted">"Each bowl holds from 0 to {most_pearls}."</p>
    <ul>
      for bowl in Bowl.all {
        <li>
          <Chip bowl={bowl}/>
          <span class="name">{bowl.title}</span>
          if bowl == known_empty {
            <span class="given">"is empty"</span>
          } else if game.uncovered is some(load) {
            <Marked bowl={bowl} load={load}/>
          } else {
            <Choices bowl={bowl}/>
          }
        </li>
      }
    </ul>
    if game.uncovered is some(load) { <Verdict load={load}/> } else { <Tally/> }
  </section>
}

view Choices(bowl: Bowl) {
  <div class="choices" role="radiogroup" aria-label="Pearls in {bowl.title}">
    <Choice bowl={bowl} count={none}/>
    for count in 0..=most_pearls { <Choice bowl={bowl} count={count}/> }
  </div>
}

view Choice(bowl: Bowl, count: Pearls?) {
  live label = if count is some(number) { "{number}" } else { "?" }

  <label class.blank={count is none}>
    <input
      type="radio"
      name="pearls-{bowl.name}"
      aria-label="{bowl.title}: {@label}"
      checked={game.sheet.count_for(bowl) == count}
      on.change={game.write(bowl, count)}
    />
    <span aria-hidden="true">{@label}</span>
  </label>
}

view Marked(bowl: Bowl, load: Load) {
  <b class="truth">{wording.pearls(load.pearls_in(bowl))}</b>
  if game.sheet.is_right(load, bowl) {
    <span class="mark success"><Icon name={icons.check}/>"right"</span>
  } else if game.sheet.count_for(bowl) is some(count) {
    <span class="mark danger"><Icon name={icons.x}/>"not {count}"</span>
  } else {
    <span class="mark muted">"left blank"</span>
  }
}

view Tally() {
  live is_ready = wording.doubt(game.sheet, game.total) is none

  <p class="tally" role="status">{wording.tally(game.sheet, game.total)}</p>
  <button class.primary={@is_ready} disabled={playback.playing is not none} on.click={lids.lift()}>
    "Lift the lids"
  </button>
  <p class="muted goals">
    <span>"★★★ in {slides_for_three_stars} slides"</span>
    <span>"★★ in {slides_for_two_stars}"</span>
    <span>"★ in more"</span>
  </p>
}

view Verdict(load: Load) {
  live stars = game.sheet.stars(load)

  <div class="verdict" role="status">
    <div class="prizes">
      <div class="stars" role="img" aria-label="{@stars} of 3 stars">
        for star in 1..=3 { <span class.won={star <= @stars}>"★"</span> }
      </div>
      if game.sheet.has_seal(load) { <span class="seal">"By hand"</span> }
    </div>
    <h3>{wording.verdict(game.sheet, load)}</h3>
  </div>
  <a class="button primary" href="?pool={game.next_number}">"Next pool"</a>
}
