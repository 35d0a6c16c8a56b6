// What the trails give away. No code here looks at a load, so it knows no more than the player.
import ./aim { forecast }
import ./bowls { Bowl, Load, Pearls, bowl_count, known_empty, most_pearls, weight_with }
import ./collision { closing_speed }
import ./glide { Bump, Glide, Party, last_flash }
import ./pace { is_in_direct_hit }
import ./plane { Point }
import ./precision {
  a_wrong_count_shows, is_balanced, slowest_direct_hit, to_millimeters, true_weights_balance,
}

// The two kicks of one bump, in whole millimeters.
pub data Clue { first: Bowl, first_kick: Int, second: Bowl, second_kick: Int }

pub fn Clue.allows(self, first: Pearls, second: Pearls) -> Bool {
  is_balanced(weight_with(first), @first_kick, weight_with(second), @second_kick)
}

// The bumps that happened while the lamp was flashing.
pub fn lit_bumps(glide: Glide) -> List<Bump> {
  glide.bumps.filter(bump => bump.time < F64(last_flash))
}

// But for a direct hit, there's no clue if a bowl left too few dots on either side of the bump.
pub fn clue_from(glide: Glide, bump: Bump) -> Clue? {
  if not is_measurable(glide, bump.first) or not is_measurable(glide, bump.second) { return none }
  Clue {
    first: bump.first.bowl,
    first_kick: to_millimeters(bump.first.kick),
    second: bump.second.bowl,
    second_kick: to_millimeters(bump.second.kick),
  }
}

// The notebook never tells a player who has the right counts that they don't fit.
pub proof fn no_clue_rules_out_the_truth(glide: Glide, load: Load, index: Int) {
  require glide.is_true_to(load), 0 <= index < glide.bumps.size

  claim if clue_from(glide, glide.bumps[index]) is some(clue) {
    clue.allows(load.pearls_in(clue.first), load.pearls_in(clue.second))
  }

  spec rebound = glide.rebound_of(glide.bumps[index], load)
  true_weights_balance(
    closing_speed(rebound.one, rebound.other),
    rebound.one.weight,
    rebound.other.weight,
  )
}

// A slide that's announced as a direct hit gets a clue from its first bump, whatever comes after.
pub proof fn a_direct_hit_gives_a_clue(glide: Glide, places: [Point]) {
  require places.size == bowl_count, glide.sets_out(places, glide.slide)
  require forecast(places, glide.slide).is_direct(), glide.bumps.size > 0

  claim if clue_from(glide, glide.bumps[0]) returns clue { clue is not none }
}

// If a direct hit gives a clue, then either bowl's true count leaves just one for the other.
pub proof fn a_direct_hit_settles_a_count(glide: Glide, load: Load, index: Int, guess: Pearls) {
  require glide.is_true_to(load), 0 <= index < glide.bumps.size
  require glide.bumps[index].closing >= slowest_direct_hit

  claim if clue_from(glide, glide.bumps[index]) is some(clue) {
    (first, second) = (load.pearls_in(clue.first), load.pearls_in(clue.second))
    clue.allows(first, guess) == (guess == second)
      and clue.allows(guess, second) == (guess == first)
  }

  spec bump = glide.bumps[index]
  a_wrong_count_shows(
    bump.closing,
    load.weight_of(bump.first.bowl),
    load.weight_of(bump.second.bowl),
    weight_with(guess),
  )
}

// Whether a bowl's speed can be read before a bump, and whether it can after. Its first leg needs
// no dots, since it's either at rest or just as the player slid it. A direct hit ends a first leg,
// and a bowl that leaves one without dots has pace marks in their place.
fn has_enough_dots(glide: Glide, party: Party) -> (Bool, Bool) {
  if is_in_direct_hit(glide, party) { return (true, true) }
  (party.leg == 0 or glide.before(party).gap_count() > 0, glide.after(party).gap_count() > 0)
}

fn is_measurable(glide: Glide, party: Party) -> Bool {
  has_enough_dots(glide, party) == (true, true)
}

// What the ruler reads for one gap before a bump, and for one after it.
pub fn speeds_of(glide: Glide, party: Party) -> (Int, Int) {
  (before, after) = (glide.before(party).velocity, glide.after(party).velocity)

  // From rest the speed is the kick, and the two mustn't be rounded different ways.
  if before.is_still() { return (0, to_millimeters(party.kick)) }
  (to_millimeters(before.speed()), to_millimeters(after.speed()))
}

// Those two speeds as the notebook gives them. One that left too few dots is missing.
pub fn readable_speeds(glide: Glide, party: Party) -> (Int?, Int?) {
  (before, after) = speeds_of(glide, party)
  (has_before, has_after) = has_enough_dots(glide, party)
  (if has_before { before } else { none }, if has_after { after } else { none })
}

// How many ways there are to share out `total` pearls that agree with every clue.
pub fn ways_to_load(total: Int, clues: [Clue]) -> Int {
  var chosen = List<Pearls>()
  ways_to_finish(edit chosen, total, clues)
}

// `chosen` has the counts of the first few bowls, and is left as it was found.
fn ways_to_finish(edit chosen: List<Pearls>, left: Int, clues: [Clue]) -> Int {
  if left < 0 or left > most_pearls * (bowl_count - chosen.size) { return 0 }
  if chosen.size == bowl_count { return 1 }
  most = if chosen.size == Int(known_empty) { 0 } else { most_pearls }
  var ways = 0
  for pearls in 0..=most {
    chosen.push(pearls)
    if clues.all(clue => may_allow(clue, chosen)) {
      ways += ways_to_finish(edit chosen, left - pearls, clues)
    }

    _ = chosen.pop()
  }

  ways
}

fn may_allow(clue: Clue, chosen: [Pearls]) -> Bool {
  first = chosen.get(Int(clue.first)) else return true
  second = chosen.get(Int(clue.second)) else return true
  clue.allows(first, second)
}
