// Pools and games that the tests share, and the ways that a player measures them.
import ./aim { bearing_between, next_direct_hit }
import ./bowls { Bowl, Load, deal }
import ./entries { entries_for }
import ./glide { Glide, halt_time, resting_places }
import ./layout { scatter }
import ./lid_layout { lid_places }
import ./pace { paces_of }
import ./plane { Point, point }
import ./ruler { Measurement, along, along_next }
import ./sheet { Sheet }
import ./slide { Slide, Speed }
import ./tags { Tag, tags_for }

// Ash, Brick and Cobalt lie in a row from left to right, and the others are out of the way.
pub fn in_a_row() -> List<Point> {
  [
    point(-396.0, 0.0), point(-150.0, 0.0), point(66.0, 0.0),
    point(-150.0, 380.0), point(150.0, 380.0), point(-150.0, -380.0), point(150.0, -380.0),
  ]
}

// Ash goes right at 60, and meets Brick (3 pearls) at time 2.5. Ash comes back at 36, and Brick
// leaves at 24, to meet Cobalt (1 pearl) at time 7.5. Brick goes on at 8, and Cobalt leaves at 32.
pub fn chain() -> Glide {
  Glide(Load([3, 1, 2, 2, 5, 6]), in_a_row(), Slide { bowl: :ash, bearing: 0, speed: 60 })
}

// One bowl straight at another, in a fresh pool and at the speed that the page offers.
pub fn direct_slide(number: Int, bowl: Bowl, target: Bowl) -> Slide {
  Slide { bowl, bearing: bearing_between(scatter(number), bowl, target), speed: 60 }
}

pub fn first_glide(number: Int, slide: Slide) -> Glide {
  Glide(deal(number), scatter(number), slide)
}

// A bowl that's aimed at its nearest neighbor, and then turned by `miss` thousandths of a degree.
pub data Turn { bowl: Bowl, speed: Speed = 60, miss: i16 = 0 }

pub fn Turn.slide(self, places: [Point]) -> Slide {
  var slide = next_direct_hit(places, Slide { bowl: @bowl, bearing: 0, speed: @speed }, none)
  slide.turn(@miss)
  slide
}

// A turn as the first in a fresh pool.
pub fn Turn.glide(self, number: Int) -> Glide { first_glide(number, @slide(scatter(number))) }

// The slide that a fresh pool has lined up.
pub fn opening(number: Int, speed: Speed = 60) -> Glide { Turn { bowl: :ash, speed }.glide(number) }

// A Turn that's generated is seldom near the edge of a direct hit. Unless it's wide, this misses by
// half a degree at most.
pub data CloseTurn { bowl: Bowl, speed: Speed, miss: i8, is_wide: Bool }

pub fn CloseTurn.turn(self) -> Turn {
  Turn { bowl: @bowl, speed: @speed, miss: i16(@miss) * if @is_wide { 200 } else { 4 } }
}

// Plays turns in a pool, each from where the last one left the bowls.
pub fn game_of(number: Int, turns: [Turn]) -> List<Glide> {
  var glides = List<Glide>()
  for turn in turns {
    places = resting_places(scatter(number), glides)
    glides.push(Glide(deal(number), places, turn.slide(places), index: glides.size))
  }

  glides
}

pub fn unmeasured(glides: [Glide]) -> Sheet {
  var sheet = Sheet()
  for glide in glides { sheet.add(glide.slide) }
  sheet
}

// The ruler as M lays it at each press, once round the trails.
pub fn round_of_trails(glide: Glide) -> List<Measurement> {
  var rulers = List<Measurement>()
  while along_next(glide, rulers.last()) is some(laid) and laid != rulers.first() {
    rulers.push(laid)
  }

  rulers
}

// The sheet after M has been pressed some times in each slide, or else all the way round.
pub fn measured_by_key(glides: [Glide], presses: Int? = none) -> Sheet {
  var sheet = unmeasured(glides)
  for glide in glides {
    for at, laid in round_of_trails(glide) {
      if at == presses { break }
      (trail, noted) = laid.reading() else panic("the ruler isn't on a trail")
      sheet.note(trail, noted)
    }
  }

  sheet
}

// Where the ruler could lie: from the first dot to the last, on each leg that has two, and from
// mark to mark. This tries every leg, and doesn't go by M's order.
pub fn rulers_for(glide: Glide) -> List<Measurement> {
  var rulers = List<Measurement>()
  for bowl in Bowl.all {
    for leg in 0..glide.path(bowl).size {
      if along(glide, glide.trail(bowl, leg)) is some(laid) { rulers.push(laid) }
    }
  }

  rulers
}

// The pool's width in CSS pixels, from the smallest phone to the largest desk.
pub type PoolWidth = Int where 260 <= it <= 2400

// A first slide's tags, with the bowls where it left them.
pub fn tags_after(glide: Glide, pixel: F64) -> List<Tag> {
  places = glide.places_at(halt_time)
  tags_for(glide, entries_for([glide]), places, lid_places(places, paces_of(glide), pixel), pixel)
}
