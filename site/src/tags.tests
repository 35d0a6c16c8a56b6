// Wherever a game leaves the bowls, and on any screen, the tags hide nothing.
import ./aim { next_direct_hit }
import ./bowls { Bowl, deal }
import ./glide { Glide, halt_time }
import ./layout { scatter }
import ./notes { entries_for, tag_size }
import ./pace { paces_of }
import ./plane { Point, distance, point }
import ./ruler { Speed }
import ./slide { Slide }

type PoolWidth = Int where 260 <= it <= 2400

// One slide's trails, with the bowls where that slide or a later one has left them.
data Sight { glide: Glide, places: List<Point>, pixel: F64 }

fn sights_in(number: Int, turns: [(Bowl, Speed, i16)], width: PoolWidth) -> List<Sight> {
  var glides = List<Glide>(), sights = List<Sight>(), places = scatter(number)
  for (bowl, speed, miss) in turns {
    var slide = next_direct_hit(places, Slide { bowl, bearing: 0, speed }, none)
    if miss % 2 == 1 { slide.turn(miss) }
    glides.push(Glide(deal(number), places, slide))
    places = glides[glides.size - 1].places_at(halt_time)
    for glide in glides {
      sights.push(Sight { glide, places, pixel: 1100.0 / F64(width) })
    }
  }

  sights
}

data Patch { low: Point, high: Point }

fn patch_at(center: Point, size: Point) -> Patch {
  Patch { low: center - size / 2.0, high: center + size / 2.0 }
}

fn Sight.patches(self) -> List<Patch> {
  entries_for([@glide]).map(entry => patch_at(entry.tag_place, tag_size * @pixel))
}

fn Patch.gap_to(self, place: Point) -> F64 { distance(place, place.max(@low).min(@high)) }

fn Patch.touches(self, other: Patch) -> Bool {
  (low, high) = (@low.max(other.low), @high.min(other.high))
  low.x <= high.x and low.y <= high.y
}

fn Patch.is_in_picture(self) -> Bool {
  [@low, @high, point(@low.x, @high.y), point(@high.x, @low.y)].all(it => it.length() < 550.0)
}

// Discs that cover each bowl, its lifted lid and its written count, and each pace mark's bar.
fn Sight.things(self) -> List<(Point, F64)> {
  var things = List<(Point, F64)>()
  for place in @places {
    things.push((place, 48.0))
    things.push((place + point(44.0, -44.0), 25.0))
    things.push((place + point(35.0, 35.0), max(15.0, 7.0 * @pixel)))
  }

  for pace in paces_of(@glide) {
    for mark in pace.marks {
      (from, to) = pace.bar_at(mark, @pixel)
      thickness = distance(from, to) / 12.0 + @pixel
      for step in 0..=8 { things.push((from.mix(to, F64(step) / 8.0), thickness)) }
    }
  }

  things
}

test "each tag is wholly in the picture, and clear of all that the player has to see" (
  number: u16,
  turns: [(Bowl, Speed, i16); 4],
  width: PoolWidth,
) {
  for sight in sights_in(number, turns, width) {
    (patches, things) = (sight.patches(), sight.things())
    for at, patch in patches {
      expect patch.is_in_picture()
      expect not patches[..at].any(other => patch.touches(other))
      expect things.all(((center, radius)) => patch.gap_to(center) > radius)
    }
  }
}
