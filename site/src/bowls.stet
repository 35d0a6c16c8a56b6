// The seven bowls, and the pearls that are hidden in them.
import json { Json }
import random

pub const bowl_count = 7
pub const most_pearls = 6

pub table Bowl | title: Str | initial: Str | color: Literal {
  ash          | "Ash"      | "A"          | "#f3eee2"
  brick        | "Brick"    | "B"          | "#f2705f"
  cobalt       | "Cobalt"   | "C"          | "#74a9ff"
  damson       | "Damson"   | "D"          | "#cf94f0"
  ember        | "Ember"    | "E"          | "#ffa24d"
  fern         | "Fern"     | "F"          | "#86d673"
  gold         | "Gold"     | "G"          | "#f7e05e"
}

pub Bowl is Json

// The only bowl that the player knows to be empty. Another may turn out to be empty too.
pub const known_empty = Bowl.ash

pub type Pearls = Int where 0 <= it <= most_pearls

// A weight is counted in pearls, and a bowl with its lid weighs as much as one.
pub type Weight = Int where 1 <= it <= most_pearls + 1

pub fn weight_with(pearls: Pearls) -> Weight { pearls + 1 }

// What the bowls of one pool hold. Nothing can change a Load once it has been made.
pub type Load { pearls: List<Pearls>, pub readonly total: Int }
  claim @pearls.size == bowl_count
  claim @pearls[Int(known_empty)] == 0
  claim @total == @pearls.sum()

// `hidden` has the pearls of each bowl after the empty one.
pub fn Load.new(hidden: [Pearls]) -> Load {
  require hidden.size == bowl_count - 1

  claim every at, count in hidden { result.pearls[at + 1] == count }

  var pearls: List<Pearls> = [0]
  pearls.extend(hidden)
  Load { pearls, total: pearls.sum() }
}

pub fn Load.pearls_in(self, bowl: Bowl) -> Pearls { @pearls[Int(bowl)] }

pub fn Load.weight_of(self, bowl: Bowl) -> Weight { weight_with(@pearls_in(bowl)) }

// Counts are drawn from this bag, so that no pool is all alike and few bowls are empty.
const bag: List<Pearls> = [0, 1, 1, 2, 2, 3, 3, 4, 4, 5, 5, 6, 6]

// The same number always gives the same load.
pub fn deal(pool_number: Int) -> Load {
  var rng = random.stream(pool_number, 0)
  Load(rng.sample(bag, bowl_count - 1))
}

pub proof fn counts_add_up_to_the_total(load: Load) {
  claim load.total == Bowl.all.sum(bowl => Int(load.pearls_in(bowl)))
  claim load.pearls_in(known_empty) == 0
}
