// "One pearl shows", tried as a player would: with the ruler, on the dots of dealt pools.
import ./aim { bearing_between, forecast, open_targets }
import ./bowls { Bowl, Load, Pearls, deal, known_empty, most_pearls }
import ./clues { clue_from, speeds_of }
import ./collision { are_touching, closing_speed }
import ./entries { entries_for }
import ./glide { Glide, Party, halt_time }
import ./layout { scatter }
import ./plane { Point }
import ./precision { slowest_direct_hit }
import ./ruler { Measurement, snap }
import ./sample_games { opening, round_of_trails }
import ./slide { Slide, Speed, fastest, slowest }

data Shot { load: Load, places: List<Point>, slide: Slide, target: Bowl }

// Every direct hit that can be made in a pool, before the first slide and after each of three.
fn shots_in(number: Int, speed: Speed) -> List<Shot> {
  var shots = List<Shot>(), places = scatter(number)
  for turn in 0..4 {
    for bowl in Bowl.all {
      for target in open_targets(places, Slide { bowl, bearing: 0, speed }) {
        slide = Slide { bowl, bearing: bearing_between(places, bowl, target), speed }
        shots.push(Shot { load: deal(number), places, slide, target })
      }
    }

    places = shots[shots.size - 1 - 3 * turn].glide().places_at(halt_time)
  }

  shots
}

fn Shot.glide(self) -> Glide { Glide(@load, @places, @slide) }

fn Shot.with_count(self, changed: Bowl, count: Pearls) -> Shot {
  hidden = Bowl.all[1..].map(bowl => if bowl == changed { count } else { @load.pearls_in(bowl) })
  Shot { ..self, load: Load(hidden) }
}

fn party_of(glide: Glide, bowl: Bowl) -> Party {
  bump = glide.bumps[0]
  expect bump.first.bowl == bowl or bump.second.bowl == bowl
  if bump.first.bowl == bowl { bump.first } else { bump.second }
}

// The ruler as the M key lays it on a bowl's course after the hit.
fn ruler_after(glide: Glide, party: Party) -> Measurement? {
  round_of_trails(glide).first_where(laid => laid.from.dot?.trail == glide.trail_after(party))
}

// What the page's ruler says of one gap after the hit. It's negative if the bowl bounced back.
fn Shot.first_gap(self, bowl: Bowl) -> Int {
  glide = @glide()
  party = party_of(glide, bowl)
  leg = glide.after(party)

  // A bowl that stops dead leaves no trail to lay the ruler on.
  if leg.velocity.speed() < 100_000 { return 0 }
  from = ruler_after(glide, party)?.from else panic("{bowl.title} can't be measured")
  to = snap(glide, from.place + leg.velocity.step(), 1.0, from: from)
  words = Measurement { from, to }.describe()
  expect words.contains("{bowl.title} went ") and words.contains(" mm in 1 gap")
  length = words.words().list().filter_map(word => word.to_int()).first()
    else panic("the ruler gave no number")

  // The notebook's figure is the same, unless the length is just on half a mark.
  is_on_half = distance_from_half(leg.velocity.step().length()) < 0.001
  expect speeds_of(glide, party).1 == length or is_on_half
  if (to.place - from.place).dot(@slide.direction()) < 0.0 { -length } else { length }
}

fn distance_from_half(length: F64) -> F64 { (length - length.floor() - 0.5).abs() }

test "in a direct hit, one more pearl changes the ruler's reading of both bowls" {
  (number, speed) = (each(1, 12, 223, 999_999), each(40, 57, 70))
  for shot in shots_in(number, speed) {
    for changed in [shot.slide.bowl, shot.target] {
      count = shot.load.pearls_in(changed)
      if changed == known_empty { continue }
      lower = min(count, most_pearls - 1)
      (light, heavy) = (shot.with_count(changed, lower), shot.with_count(changed, lower + 1))
      for bowl in [shot.slide.bowl, shot.target] {
        (before, after) = (light.first_gap(bowl), heavy.first_gap(bowl))

        // A heavier slider sends both bowls on faster, and a heavier target holds both back.
        expect if changed == shot.slide.bowl { after > before } else { after < before }
      }
    }
  }
}

// Turns a slide for as long as the page still calls it a direct hit.
fn Shot.turned_to_the_edge(self, way: i32) -> Shot {
  var slide = copy @slide
  for step in [i32(100), 10, 1] {
    loop {
      var next = copy slide
      next.turn(way * step)
      plan = forecast(@places, next)
      if plan.struck != @target or not plan.describe().ends_with("directly.") { break }
      slide = next
    }
  }

  Shot { ..self, slide }
}

test "each hit that the page calls direct is one that the proofs cover" {
  for aimed in shots_in(each(1, 12, 223), slowest) {
    for shot in [aimed, aimed.turned_to_the_edge(-1), aimed.turned_to_the_edge(1)] {
      glide = shot.glide()
      hit = glide.rebound_of(glide.bumps[0], shot.load)
      expect party_of(glide, shot.slide.bowl).leg == 0 and party_of(glide, shot.target).leg == 0
      expect are_touching(hit.one, hit.other)
      expect closing_speed(hit.one, hit.other) >= slowest_direct_hit
    }
  }
}

const counts: List<Pearls> = [0, 1, 2, 3, 4, 5, 6]

test "every hit that the page calls direct is written up, and can be measured" (
  number: u16,
  speed: Speed,
) {
  for aimed in shots_in(number, speed) {
    for shot in [aimed, aimed.turned_to_the_edge(-1), aimed.turned_to_the_edge(1)] {
      glide = shot.glide()
      clue = entries_for([glide])[0].clue else panic("there's no clue")
      (first, second) = (shot.load.pearls_in(clue.first), shot.load.pearls_in(clue.second))
      expect counts.filter(guess => clue.allows(first, guess)) == [second]
      expect counts.filter(guess => clue.allows(guess, second)) == [first]

      // Between equal weights, the sliding bowl stops.
      expect ruler_after(glide, party_of(glide, shot.target)) is not none
      expect ruler_after(glide, party_of(glide, shot.slide.bowl)) is not none or first == second
    }
  }
}

test "the opening slide settles the count of the bowl that it hits" {
  speed = each(slowest, 60, fastest)
  for number in 1..=1000 {
    glide = opening(number, speed: speed)
    clue = clue_from(glide, glide.bumps[0]) else panic("pool {number} gives no clue")
    fitting = counts.filter(count => clue.allows(0, count))
    expect clue.first == known_empty and fitting == [deal(number).pearls_in(clue.second)]
  }
}
