// Whatever the player can see on the water can be pressed, on any screen.
import ./bowls { deal }
import ./glide { halt_time }
import ./pace { mark_arm }
import ./plane { bowl_radius, distance, heading, point }
import ./ruler { Measurement, along }
import ./sample_games { Turn, chain, in_a_row, opening, rulers_for, tags_after }
import ./slide { Slide, Speed }

type UsualWidth = Int where 300 <= it <= 1200

data Screen { pool_width: UsualWidth, is_touch: Bool }

fn Screen.pixel(self) -> F64 { 1100.0 / F64(@pool_width) }

fn Screen.spot(self, place: Point) -> Spot { Spot { place, pixel: @pixel(), is_finger: @is_touch } }

fn dots_of(glide: Glide) -> List<Point> {
  var dots = List<Point>()
  for bowl in Bowl.all {
    for flash in 0..24 {
      (here, next) = (glide.place_at(bowl, F64(flash)), glide.place_at(bowl, F64(flash + 1)))
      if distance(here, next) > 1.0 { dots.push(next) }
    }
  }

  dots
}

test "a press on a dot that no bowl covers starts the ruler there" (
  number: u16,
  turn: Turn,
  screen: Screen,
  angle: u8,
) {
  glide = turn.glide(number)
  places = glide.places_at(halt_time)
  for dot in dots_of(glide) {
    spot = screen.spot(dot + heading(F64(angle)) * (2.0 * screen.pixel()))
    if places.any(place => distance(place, spot.place) <= bowl_radius) { continue }
    expect spot.bowl(places, glide, []) is none and spot.ruler_end(glide).dot is not none
  }
}

// Whether a press is within a near miss of a pace mark's bar.
fn is_by_mark(glide: Glide, spot: Spot) -> Bool {
  margin = spot.slack() / 2.0
  paces_of(glide).any(pace => pace.marks.any(mark => {
    offset = spot.place - mark
    offset.dot(pace.course()).abs() <= margin
      and offset.cross(pace.course()).abs() <= mark_arm(spot.pixel) + margin
  }))
}

test "a press on a bowl grabs it, whatever dots lie under it" (
  number: u16,
  turn: Turn,
  screen: Screen,
  angle: u8,
) {
  glide = turn.glide(number)
  places = glide.places_at(halt_time)
  for at, place in places {
    for length in [0.0, 25.0, 47.9] {
      spot = screen.spot(place + heading(F64(angle)) * length)
      expect spot.bowl(places, glide, []) == Bowl.all[at] or is_by_mark(glide, spot)
    }
  }
}

test "a tap or a drag on any part of a pace mark measures its pair, even over a bowl" (
  number: u16,
  speed: Speed,
  screen: Screen,
  aside: i8,
) {
  for bowl in Bowl.all {
    glide = Turn { bowl, speed }.glide(number)
    tags = tags_after(glide, screen.pixel())
    for pace in paces_of(glide) {
      expect along(glide, pace.trail) is some(pair)
        and [pair.from.place, pair.to.place] == pace.marks
      offset = pace.course().perpendicular() * (mark_arm(screen.pixel()) * F64(aside) / 128.0)
      [first, second] = pace.marks.map(mark => screen.spot(mark + offset))[..] else panic("a pair")
      for (from, to) in [(first, second), (second, first)] {
        expect from.bowl(List.filled(7, from.place), glide, []) is none
          and from.trail(glide) == pace.trail
        expect from.tag(tags, glide) is none
        start = from.ruler_end(glide)
        drawn = Measurement { from: start, to: to.ruler_end(glide, from: start) }
        expect drawn.gaps() == (pace.trail, 1) and drawn.is_paced()
      }
    }
  }
}

test "a press that just misses a bowl grabs it, where there are no dots" (screen: Screen) {
  glide = opening(1)
  places = glide.places_at(halt_time)
  edge = places[Int(Bowl.cobalt)] - point(0.0, bowl_radius)
  expect screen.spot(edge - point(0.0, 2.5 * screen.pixel())).bowl(places, glide, []) == :cobalt
  expect screen.spot(edge - point(0.0, 7.0 * screen.pixel())).bowl(places, glide, []) is none
}

// How much farther it is from end to end by way of a place. That's at most twice its distance.
fn detour(ruler: Measurement, place: Point) -> F64 {
  distance(ruler.from.place, place) + distance(place, ruler.to.place) - ruler.length()
}

test "a tap anywhere along a trail lays the ruler there" (
  number: u16,
  turn: Turn,
  screen: Screen,
  part: u8,
) {
  glide = turn.glide(number)
  for ruler in rulers_for(glide) {
    spot = screen.spot(ruler.from.place.mix(ruler.to.place, F64(part) / 255.0))
    expect spot.trail(glide) is some(trail)
      and along(glide, trail) is some(laid)
      and detour(laid, spot.place) <= 4.0 * spot.slack()
  }
}

test "a tap on a dot measures its own trail, even where the bowl goes back over it" (
  screen: Screen,
) {
  // Ash's dots are at -396, -336 and -276 on its way out, and from -264 by 36 on its way back.
  expect [-276.0, -264.0].map(x => screen.spot(point(x, 0.0)).trail(chain()))
    == [Trail { slide: 0, bowl: :ash, leg: 0 }, Trail { slide: 0, bowl: :ash, leg: 1 }]
}

test "a tap beside a trail, or in line with it but past its end, measures nothing" {
  screen = Screen { pool_width: 1100, is_touch: false }

  // Ash goes right from -396, and meets nothing but the rim. It leaves dots at 4 and 44.
  var places = in_a_row()
  (places[1], places[2]) = (point(0.0, 200.0), point(0.0, -200.0))
  glide = Glide(deal(1), places, Slide { bowl: :ash, bearing: 0, speed: 40 })
  tapped = [point(24.0, 11.0), point(24.0, 13.0), point(-410.0, 0.0)]
  expect tapped.map(place => screen.spot(place).trail(glide))
    == [Trail { slide: 0, bowl: :ash, leg: 0 }, none, none]
}

test "a tap on any part of a tag chooses the tag that shows there" (
  number: u16,
  turn: Turn,
  screen: Screen,
  across: i8,
  down: i8,
) {
  glide = turn.glide(number)
  tags = tags_after(glide, screen.pixel())
  for tag in tags {
    spot = screen.spot(tag.center + tag.size.times(point(F64(across), F64(down))) / 260.0)
    expect spot.bowl(glide.places_at(halt_time), glide, tags) is none
    expect spot.tag(tags, glide)?.label == tag.label
  }
}

test "a tap that just misses a tag chooses it, and one that's well clear doesn't" (screen: Screen) {
  tags = tags_after(chain(), screen.pixel())[..1]
  spots = [10.0, 19.0].map(down => screen.spot(tags[0].center + point(0.0, down * screen.pixel())))
  expect spots.map(spot => spot.tag(tags, none) is not none) == [true, false]
}
