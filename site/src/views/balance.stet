// Weight times kick for both bowls, as two bars that are equally long when the counts are right.
import /site/src/bowls { Bowl, Pearls, known_empty, most_pearls, weight_with }
import /site/src/clues { Clue }
import /site/src/state/game
import ./chip { Chip }

// A bowl that has no count yet is drawn as if it were empty.
fn weight_of(bowl: Bowl) -> Int { weight_with(game.sheet.count_for(bowl) else 0) }

pub view Balance(clue: Clue) {
  live longest =
    max(1, max(weight_of(clue.first) * clue.first_kick, weight_of(clue.second) * clue.second_kick))

  <div class="balance">
    <p class="muted">"(bowl + pearls) × kick is the same for both:"</p>
    <Side bowl={clue.first} kick={clue.first_kick} longest={@longest}/>
    <Side bowl={clue.second} kick={clue.second_kick} longest={@longest}/>
  </div>
}

view Side(bowl: Bowl, kick: Int, longest: Int) {
  live count = game.sheet.count_for(bowl)
  live written = if @count is some(number) { "{number}" } else { "?" }

  <div class="sum">
    <Chip bowl={bowl}/>
    "(1 +"
    <select
      aria-label="Try a count for {bowl.title}"
      disabled={bowl == known_empty or game.sheet.is_lifted}
      value={@written}
      on.change={game.write(bowl, Pearls.of(value.to_int() else -1))}
    >
      <option value="?">"?"</option>
      for number in 0..=most_pearls { <option value="{number}">"{number}"</option> }
    </select>
    <span class="product">
      ") × {kick} = "
      <b>
        if @count is none { "?" } else { "{weight_of(bowl) * kick}" }
      </b>
    </span>
  </div>
  <div class="bar" aria-hidden="true">
    for _block in 0..weight_of(bowl) {
      <span
        style.width="{F64(100 * kick) / F64(longest)}%"
        style.background-color={bowl.color}
      ></span>
    }
  </div>
}
