import ./bowls { Bowl }
import ./glide { halt_time }
import ./pace { mark_arm, paces_of }
import ./plane { middle }
import ./sample_games { PoolWidth, Turn, game_of }
import ./slide { Speed }

// With its shadow, a lifted lid is painted this far from its middle.
const painted_radius = 26.0

test "each lid lies on its own bowl's edge, in the picture, and clear of all else" (
  number: u16,
  turns: [(Bowl, Speed); 7],
  width: PoolWidth,
) {
  for glide in game_of(number, turns.map(((bowl, speed)) => Turn { bowl, speed })) {
    places = glide.places_at(halt_time)
    (paces, pixel) = (paces_of(glide), 1100.0 / F64(width))
    lids = lid_places(places, paces, pixel)
    for at, lid in lids {
      expect distance(lid, places[at]).is_near(62.2, 0.1) and lid.length() + painted_radius < 550.0
      expect places.count(place => distance(lid, place) < 48.0 + painted_radius) == 1
      expect lids.count(other => distance(lid, other) < 2.0 * painted_radius) == 1
      for pace in paces {
        expect pace.marks.all(mark => distance(lid, mark) > painted_radius + mark_arm(pixel))
      }
    }
  }
}

test "a lid lies at the upper right, unless something is in its way" {
  places = [middle, heading(-0.8) * 100.0]
  [moved, usual] = lid_places(places, [], 1.0)[..] else panic("there are two lids")
  expect usual == places[1] + point(44.0, -44.0)
  expect 75.0 < distance(moved, places[1]) < 80.0
}

// Each bowl touches an earlier one, in the first place round it that's free.
fn huddle(joins: [(u8, u16)]) -> List<Point> {
  var places: List<Point> = [middle]
  for (to, first_degree) in joins {
    for turn in 0..720 {
      angle = F64(Int(first_degree) + turn).to_radians()
      place = places[(Int(to) + turn / 360) % places.size] + heading(angle) * 96.01
      if places.all(other => distance(place, other) >= 96.0) {
        places.push(place)
        break
      }
    }
  }

  places
}

// A letter reaches 15 mm from its lid's middle on the smallest screen, and pearls 34 from a bowl's.
test "however the bowls huddle, no letter is under a pearl or another lid" (joins: [(u8, u16); 6]) {
  places = huddle(joins)
  lids = lid_places(places, [], 1.0)
  for lid in lids {
    expect places.all(place => distance(lid, place) > 15.0 + 34.0)
    expect lids.count(other => distance(lid, other) < 15.0 + painted_radius) == 1
  }
}
