// Whatever the player can see on the water can be pressed, on any screen.
import ./aim { next_direct_hit }
import ./bowls { deal }
import ./glide { halt_time }
import ./layout { scatter }
import ./plane { bowl_radius, distance, heading, point }
import ./ruler { Speed }
import ./slide { Slide }

type PoolWidth = Int where 300 <= it <= 1200

data Screen { pool_width: PoolWidth, is_touch: Bool }

fn Screen.pixel(self) -> F64 { 1100.0 / F64(@pool_width) }

fn Screen.spot(self, place: Point) -> Spot { Spot { place, pixel: @pixel(), is_finger: @is_touch } }

data Shot { pool: u16, bowl: Bowl, speed: Speed, miss: i16 }

fn Shot.glide(self) -> Glide {
  var slide =
    next_direct_hit(scatter(@pool), Slide { bowl: @bowl, bearing: 0, speed: @speed }, none)
  slide.turn(@miss)
  Glide(deal(@pool), scatter(@pool), slide)
}

fn dots_of(glide: Glide) -> List<Point> {
  var dots = List<Point>()
  for bowl in Bowl.all {
    for flash in 0..24 {
      (here, next) = (glide.place_at(bowl, F64(flash)), glide.place_at(bowl, F64(flash + 1)))
      if distance(here, next) > 1.0 { dots.push(next) }
    }
  }

  dots
}

test "a press on a dot that no bowl covers starts the ruler there" (
  shot: Shot,
  screen: Screen,
  angle: u8,
) {
  glide = shot.glide()
  places = glide.places_at(halt_time)
  for dot in dots_of(glide) {
    spot = screen.spot(dot + heading(F64(angle)) * (2.0 * screen.pixel()))
    if places.any(place => distance(place, spot.place) <= bowl_radius) { continue }
    expect spot.bowl(places, glide) is none and spot.ruler_end(glide).dot is not none
  }
}

test "a press on a bowl grabs it, whatever dots lie under it" (
  shot: Shot,
  screen: Screen,
  angle: u8,
) {
  glide = shot.glide()
  places = glide.places_at(halt_time)
  for at, place in places {
    for length in [0.0, 25.0, 47.9] {
      expect screen.spot(place + heading(F64(angle)) * length).bowl(places, glide) == Bowl.all[at]
    }
  }
}

test "a press that just misses a bowl grabs it, where there are no dots" (screen: Screen) {
  glide = Shot { pool: 1, bowl: :ash, speed: 60, miss: 0 }.glide()
  places = glide.places_at(halt_time)
  edge = places[Int(Bowl.cobalt)] - point(0.0, bowl_radius)
  expect screen.spot(edge - point(0.0, 2.5 * screen.pixel())).bowl(places, glide) == :cobalt
  expect screen.spot(edge - point(0.0, 7.0 * screen.pixel())).bowl(places, glide) is none
}
