// Pools that tests share, whose results are easy to work out by hand.
import ./aim { bearing_between }
import ./bowls { Bowl, Load, deal }
import ./glide { Glide }
import ./layout { scatter }
import ./plane { Point, point }
import ./slide { Slide }

// Ash, Brick and Cobalt lie in a row from left to right, and the others are out of the way.
pub fn in_a_row() -> List<Point> {
  [
    point(-396.0, 0.0), point(-150.0, 0.0), point(66.0, 0.0),
    point(-150.0, 380.0), point(150.0, 380.0), point(-150.0, -380.0), point(150.0, -380.0),
  ]
}

// Ash goes right at 60, and meets Brick (3 pearls) at time 2.5. Ash comes back at 36, and Brick
// leaves at 24, to meet Cobalt (1 pearl) at time 7.5. Brick goes on at 8, and Cobalt leaves at 32.
pub fn chain() -> Glide {
  Glide(Load([3, 1, 2, 2, 5, 6]), in_a_row(), Slide { bowl: :ash, bearing: 0, speed: 60 })
}

// One bowl straight at another, in a fresh pool and at the speed that the page offers.
pub fn direct_slide(number: Int, bowl: Bowl, target: Bowl) -> Slide {
  Slide { bowl, bearing: bearing_between(scatter(number), bowl, target), speed: 60 }
}

pub fn first_glide(number: Int, slide: Slide) -> Glide {
  Glide(deal(number), scatter(number), slide)
}
