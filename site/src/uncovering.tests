// What the picture shows once the lids are off.
import math { tau }
import test_tabs { BrowserTab, TestColor, css }
import ./aim { next_direct_hit }
import ./bowls { Bowl, deal }
import ./glide { Glide, halt_time }
import ./layout { scatter }
import ./plane { Point, heading }
import ./player { advice, aim_at, color_at, open_on_phone, open_pool }
import ./scenes { direct_slide, first_glide }
import ./slide { Slide }

with test_tabs

// The phone has a real one's fine pixels, so that a pearl can be looked at near its edge.
fn open_on(is_phone: Bool, number: Int) -> BrowserTab {
  tab = if is_phone { open_on_phone("/?pool={number}") } else { open_pool("/?pool={number}") }
  if is_phone { tab.resize(390, 844, pixel_ratio: 3.0) }
  tab.set_reduced_motion(true)
  tab
}

fn lift(tab: BrowserTab) {
  tab.click("Lift the lids")
  tab.click("Lift them")
}

fn opening(number: Int) -> Glide {
  slide = next_direct_hit(scatter(number), Slide { bowl: :ash, bearing: 0, speed: 60 }, none)
  first_glide(number, slide)
}

// A pearl shades from white to lilac. Ash and the knobs are cream, which has less blue than green.
fn is_pearly(color: TestColor) -> Bool {
  color.g > 150 and color.b >= color.g and color.b - color.r < 35 and 0 <= color.r - color.g < 15
}

fn pearl_places(place: Point, count: Int) -> List<Point> {
  radius = if count < 2 { 0.0 } else { 11.5 / (tau / 2.0 / F64(count)).sin() }
  List.filled_by(count, at => place + heading(tau * F64(at) / F64(count) - 1.0) * radius)
}

// How many of the pearls that a bowl holds show whole.
fn whole_pearls(tab: BrowserTab, number: Int, bowl: Bowl, place: Point) -> Int {
  pearl_places(place, deal(number).pearls_in(bowl)).count(pearl => {
    samples = List.filled_by(6, at => pearl + heading(F64(at) * tau / 6.0) * 8.0) + [pearl]
    samples.all(sample => is_pearly(color_at(tab, sample)))
  })
}

test "no lifted lid hides a pearl in the next bowl" {
  set_time_limit(3m)
  (number, counts) = each((18, [0, 4, 5, 3, 6, 0, 1]), (535, [0, 5, 6, 3, 0, 4, 3]))
  tab = open_on(each(false, true), number)
  tab.click("Slide")
  lift(tab)
  for at, place in opening(number).places_at(halt_time) {
    expect whole_pearls(tab, number, Bowl.all[at], place) == counts[at]
  }
}

test "a pearl comes before a pace mark, which can still be measured" {
  set_time_limit(2m)
  tab = open_on(true, 2329)
  aim_at(tab, :fern, :ash)
  tab.click("Slide")
  lift(tab)
  brick = first_glide(2329, direct_slide(2329, :fern, :ash)).place_at(:brick, halt_time)
  expect whole_pearls(tab, 2329, :brick, brick) == 1
  tab.click("Fern after: 40. Measure it")
  expect advice(tab).starts_with("On pace marks, Fern went 40 mm in 1 gap")
}
