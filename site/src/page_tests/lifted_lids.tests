// What the picture shows once the lids are off.
import math { tau }
import test_tabs { BrowserTab, TestColor, wait }
import /site/src/bowls { Bowl, deal }
import /site/src/glide { Glide, halt_time }
import /site/src/layout { scatter }
import /site/src/lid_layout { lid_places }
import /site/src/pace { paces_of }
import /site/src/plane { Point, distance, heading, point }
import /site/src/ruler { Measurement, all_dots, along }
import /site/src/sample_games { Turn, direct_slide, first_glide, opening }
import ./player {
  advice, aim_at, color_at, difference, gold_place, lift_anyway, lift_with, open_on, open_pool,
  pixel_on, pull, shows_lid, slide, tags_on,
}

with test_tabs

// The phone has a real one's fine pixels, so that a pearl can be looked at near its edge.
fn open_closely(is_phone: Bool, number: Int) -> BrowserTab {
  tab = open_on(is_phone, "/?pool={number}")
  if is_phone { tab.resize(390, 844, pixel_ratio: 3.0) }
  tab.set_reduced_motion(true)
  tab
}

// A pearl shades from white to lilac. Ash and the knobs are cream, which has less blue than green.
fn is_pearly(color: TestColor) -> Bool {
  color.g > 150 and color.b >= color.g and color.b - color.r < 35 and 0 <= color.r - color.g < 15
}

fn pearl_places(place: Point, count: Int) -> List<Point> {
  radius = if count < 2 { 0.0 } else { 11.5 / (tau / 2.0 / F64(count)).sin() }
  List.filled_by(count, at => place + heading(tau * F64(at) / F64(count) - 1.0) * radius)
}

fn samples_of(pearl: Point) -> List<Point> {
  List.filled_by(6, at => pearl + heading(F64(at) * tau / 6.0) * 8.0) + [pearl]
}

fn shows_whole(tab: BrowserTab, pearl: Point) -> Bool {
  samples_of(pearl).all(sample => is_pearly(color_at(tab, sample)))
}

// How many of the pearls that a bowl holds show whole.
fn whole_pearls(tab: BrowserTab, number: Int, bowl: Bowl, place: Point) -> Int {
  pearl_places(place, deal(number).pearls_in(bowl)).count(pearl => shows_whole(tab, pearl))
}

// A knob lies there, with both cream and ink on it, and no other color.
fn expect_knob(tab: BrowserTab, lid: Point) {
  knob = List.filled_by(24, at => color_at(tab, lid + heading(2.4 * F64(at)) * (0.3 * F64(at))))
  expect knob.filter(color => color.a < 255 or not (0 <= color.r - color.b <= 17)) == []
  expect knob.any(color => color.r < 130) and knob.any(color => color.r > 240)
}

fn expect_letter(tab: BrowserTab, bowl: Bowl, lid: Point) {
  expect_knob(tab, lid)

  // A lid's edge is in the shade, so this is brightened before it's compared.
  edge = color_at(tab, lid + point(16.5, -13.5))
  most = max(edge.r, max(edge.g, edge.b))
  lit = TestColor { r: edge.r * 245 / most, g: edge.g * 245 / most, b: edge.b * 245 / most }
  expect Bowl.all.min_by(other => difference(lit, other.color)) == bowl
}

fn lids_on(tab: BrowserTab, glide: Glide) -> List<Point> {
  lid_places(glide.places_at(halt_time), paces_of(glide), pixel_on(tab))
}

test "the lids come off in turn, and Gold's pearls show only once its own is off" {
  set_time_limit(3m)
  tab = open_pool()
  tab.set_frame_rate(20)
  places = scatter(1)
  pearls = pearl_places(gold_place, 2)
  lift_with(tab, [5, 4, 4, 3, 5, 2])
  var in_turn = List<Bowl>()
  for tenths in 1..=20 {
    wait(100ms)
    gone = Bowl.all.filter(it => not in_turn.has(it) and not shows_lid(tab, it, places[Int(it)]))
    expect gone.size <= 1
    in_turn.extend(gone)
    if tenths == 5 {
      expect shows_lid(tab, :gold, gold_place)
      expect not pearls.flat_map(samples_of).any(sample => is_pearly(color_at(tab, sample)))
    }
  }

  expect in_turn == Bowl.all and pearls.all(pearl => shows_whole(tab, pearl))
}

test "no lifted lid hides a pearl in the next bowl, each letter shows, and no tag moves" {
  set_time_limit(3m)
  (number, counts) = each((18, [0, 4, 5, 3, 6, 0, 1]), (535, [0, 5, 6, 3, 0, 4, 3]))
  tab = open_closely(each(false, true), number)
  tab.click("Slide")
  glide = opening(number)
  (places, lids) = (glide.places_at(halt_time), lids_on(tab, glide))
  on_tags = tags_on(tab, glide).flat_map(tag => [-0.4, 0.4].map(it => tag.center + tag.size * it))
  tag_colors = on_tags.map(place => color_at(tab, place))
  lift_anyway(tab)
  for at, bowl in Bowl.all {
    expect whole_pearls(tab, number, bowl, places[at]) == counts[at]
    expect_letter(tab, bowl, lids[at])
  }

  expect tag_colors.all(color => color.a > 200)
  expect on_tags.map(place => color_at(tab, place)) == tag_colors
}

test "both pearls show in a bowl that has come to rest beside a bump" {
  tab = open_pool("/?pool=7")
  tab.set_reduced_motion(true)
  slide(tab)
  lift_anyway(tab)
  for side in [-11.5, 11.5] {
    pearl = point(-168.3, -198.0) + heading(-1.0) * side
    for angle in [0.0, 1.6, 3.2, 4.8] { expect color_at(tab, pearl + heading(angle) * 5.0).b > 190 }
  }
}

test "a pearl comes before a pace mark, which can still be measured" {
  set_time_limit(2m)
  tab = open_closely(true, 2329)
  aim_at(tab, :fern, :ash)
  tab.click("Slide")
  lift_anyway(tab)
  brick = first_glide(2329, direct_slide(2329, :fern, :ash)).place_at(:brick, halt_time)
  expect whole_pearls(tab, 2329, :brick, brick) == 1
  tab.click("Fern after: 40. Measure it")
  expect advice(tab).starts_with("On pace marks, Fern went 40 mm in 1 gap")
}

fn all_pearls(number: Int, places: [Point]) -> List<Point> {
  Bowl.all.flat_map(bowl => pearl_places(places[Int(bowl)], deal(number).pearls_in(bowl)))
}

// A slide after which some pearls have a neighbor, with those pearls.
data Crowd { number: Int, mover: Bowl, pearls: List<Point> }

// Looks through the pools from `first` on, sliding each bowl at its nearest neighbor.
fn find_crowd(first: Int, is_crowded: fn(Glide, Point) -> Bool) -> Crowd {
  var number = first
  loop {
    for mover in Bowl.all {
      glide = Turn { bowl: mover }.glide(number)
      pearls = all_pearls(number, glide.places_at(halt_time)).filter(it => is_crowded(glide, it))
      if not pearls.is_empty() { return Crowd { number, mover, pearls } }
    }

    number += 1
  }
}

fn expect_whole(tab: BrowserTab, crowd: Crowd) {
  tab.visit("/?pool={crowd.number}")
  tab.press("escape")
  tab.click("Aim {crowd.mover.title}")
  tab.click("Slide")
  lift_anyway(tab)
  for pearl in crowd.pearls { expect shows_whole(tab, pearl) }
}

test "a pearl shows whole, on whichever side another bowl has come to rest" {
  set_time_limit(3m)
  tab = open_closely(each(false, true), 1)
  for side in 0..8 {
    beside = heading(tau * F64(side) / 8.0) * 75.0
    crowd = find_crowd(1000 * (side + 1), (glide, pearl) => {
      glide.places_at(halt_time).any(place => distance(place, pearl + beside) < 10.0)
    })

    expect_whole(tab, crowd)
  }
}

test "a pearl shows whole, wherever a pace mark lies on it" {
  set_time_limit(3m)
  tab = open_closely(each(false, true), 1)
  for first in [5000, 10_000, 15_000] {
    crowd = find_crowd(first, (glide, pearl) => {
      paces_of(glide).any(pace => pace.marks.any(mark => distance(mark, pearl) < 10.0))
    })

    expect_whole(tab, crowd)
  }
}

// One of some places that lies on a trail's dot, with the ruler that runs through it.
fn on_a_trail(glide: Glide, places: [Point]) -> (Int, Measurement)? {
  for at, place in places {
    end = all_dots(glide).first_where(it => distance(it.place, place) < 3.0) else continue
    ruler = along(glide, (end.dot else continue).trail) else continue
    if not ruler.from.is_in_step_with(end) { continue }
    if [ruler.from, ruler.to].all(it => distance(it.place, place) > 40.0) { return (at, ruler) }
  }

  none
}

test "the dots that are being measured don't show over a pearl or a lid's letter" {
  set_time_limit(2m)
  is_pearl = each(true, false)
  tab = open_closely(false, 1)
  pixel = pixel_on(tab)
  for number in 1..10_000 {
    glide = opening(number)
    bowls = glide.places_at(halt_time)
    places = if is_pearl {
      all_pearls(number, bowls)
    } else {
      lid_places(bowls, paces_of(glide), pixel)
    }

    (at, ruler) = on_a_trail(glide, places) else continue
    tab.visit("/?pool={number}")
    tab.click("Slide")
    lift_anyway(tab)
    pull(tab, ruler.from.place, ruler.to.place)
    tab.pointer_up()
    expect advice(tab) == ruler.describe()
    if is_pearl { expect shows_whole(tab, places[at]) } else { expect_knob(tab, places[at]) }
    return
  }

  panic("no pool has one on a trail")
}

test "the pearls show whole while a slide is replayed" {
  set_time_limit(2m)
  tab = open_closely(false, 18)
  tab.click("Slide")
  lift_anyway(tab)
  tab.click("Replay")
  for at, place in scatter(18) {
    expect whole_pearls(tab, 18, Bowl.all[at], place) == deal(18).pearls_in(Bowl.all[at])
  }
}
