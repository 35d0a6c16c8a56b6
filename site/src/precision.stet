// What the ruler can tell apart. Its marks are a millimeter from each other.
import ./bowls { Weight }
import ./collision {
  Body, Rebound, are_touching, closing_speed, kicks, kicks_are_the_changes, millimeter,
}
import ./slide { slowest }

// A length in nanometers, to the nearest millimeter.
pub fn to_millimeters(length: Int) -> Int {
  claim 2 * (result * millimeter - length).abs() <= millimeter

  (length + millimeter / 2).floor_div(millimeter)
}

// Whether two weights could have given these kicks, in whole millimeters. Weight times kick is the
// same for both bowls, except that each kick may be off by half a mark.
pub fn is_balanced(first: Weight, first_kick: Int, second: Weight, second_kick: Int) -> Bool {
  2 * (first * first_kick - second * second_kick).abs() <= Int(first) + second
}

// The ruler never speaks against the true weights, in any bump.
pub proof fn true_weights_balance(closing: Size, first: Weight, second: Weight) {
  spec found = kicks(closing, first, second)
  claim is_balanced(first, to_millimeters(found.first), second, to_millimeters(found.second))
}

// In a direct hit the bowls close at the slide's whole speed. The page calls a hit direct if it's
// within half a degree, which takes off up to 1,524 nanometers at the slowest speed.
pub const slowest_direct_hit = slowest * millimeter - 2000

// In a direct hit, one more pearl in the struck bowl makes it leave at least a mark slower, and
// one more in the sliding bowl makes it leave at least a mark faster.
pub proof fn one_pearl_shows(closing: Size, other: Weight, light: Weight, heavy: Weight) {
  require closing >= slowest_direct_hit, light < heavy

  claim to_millimeters(kicks(closing, other, heavy).second)
    < to_millimeters(kicks(closing, other, light).second)
  claim to_millimeters(kicks(closing, heavy, other).second)
    > to_millimeters(kicks(closing, light, other).second)

  kicks_are_well_apart(closing, other, light, heavy)
}

// The closest pair is 5 pearls and 6 struck by the empty bowl, which differ by 40 / 28 mm.
proof fn kicks_are_well_apart(closing: Size, other: Weight, light: Weight, heavy: Weight) {
  require closing >= slowest_direct_hit, light < heavy

  claim kicks(closing, other, heavy).second + 1_400_000 <= kicks(closing, other, light).second by {
    cases heavy
  }

  claim kicks(closing, light, other).second + 1_400_000 <= kicks(closing, heavy, other).second by {
    cases other
  }
}

spec fn is_direct_hit(hit: Rebound) -> Bool {
  hit.is_lawful()
    and are_touching(hit.one, hit.other)
    and closing_speed(hit.one, hit.other) >= slowest_direct_hit
}

// The same holds of the velocities that the bowls really leave at. Make the same direct hit with
// more pearls in either bowl, and that bowl's change reads less, while the other's reads more.
pub proof fn one_pearl_shows_in_the_velocities(light: Rebound, heavy: Rebound) {
  require is_direct_hit(light), is_direct_hit(heavy)
  require identical(heavy.one, Body { ..light.one, weight: heavy.one.weight })
  require identical(heavy.other, Body { ..light.other, weight: heavy.other.weight })

  claim if heavy.one.weight == light.one.weight and heavy.other.weight > light.other.weight {
    to_millimeters(heavy.second_change()) < to_millimeters(light.second_change())
      and to_millimeters(heavy.first_change()) > to_millimeters(light.first_change())
  }

  claim if heavy.one.weight > light.one.weight and heavy.other.weight == light.other.weight {
    to_millimeters(heavy.first_change()) < to_millimeters(light.first_change())
      and to_millimeters(heavy.second_change()) > to_millimeters(light.second_change())
  }

  spec closing = closing_speed(light.one, light.other)
  kicks_are_the_changes(light)
  kicks_are_the_changes(heavy)
  if heavy.other.weight > light.other.weight {
    kicks_are_well_apart(closing, light.one.weight, light.other.weight, heavy.other.weight)
  }

  if heavy.one.weight > light.one.weight {
    kicks_are_well_apart(closing, light.other.weight, light.one.weight, heavy.one.weight)
  }
}

// After a direct hit, someone who knows either weight can't be misled about the other.
pub proof fn a_wrong_count_shows(closing: Size, first: Weight, second: Weight, guess: Weight) {
  require closing >= slowest_direct_hit

  spec found = kicks(closing, first, second)
  claim is_balanced(first, to_millimeters(found.first), guess, to_millimeters(found.second))
    == (guess == second)
  claim is_balanced(guess, to_millimeters(found.first), second, to_millimeters(found.second))
    == (guess == first)

  spec first_kick = to_millimeters(found.first)
  spec second_kick = to_millimeters(found.second)
  prove is_balanced(first, first_kick, guess, second_kick) == (guess == second) by { cases first }

  prove is_balanced(guess, first_kick, second, second_kick) == (guess == first)
}
