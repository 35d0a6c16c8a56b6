// Laying the ruler, and what it reads.
import test_tabs { BrowserTab }
import /site/src/bowls { Bowl }
import /site/src/plane { Point, point }
import /site/src/ruler { along }
import /site/src/sample_games { Turn, direct_slide, first_glide, rulers_for }
import ./player { advice, brick_dot, color_at, open_pool, pull, slide, tap_at, wait_for_halt }

with test_tabs

test "a tap on a trail lays the ruler along it, and a tap on open water takes it off" {
  tab = open_pool()
  slide(tab)
  beside_trail = brick_dot(10) + point(-0.525, 0.851) * 36.0
  expect color_at(tab, beside_trail).a == 0
  tap_at(tab, brick_dot(10))
  expect advice(tab) == "Brick went 326 mm in 19 gaps: 17.2 mm a flash, on a course of 302°."
  expect color_at(tab, beside_trail).a > 200
  tap_at(tab, point(0.0, -400.0))
  expect color_at(tab, beside_trail).a == 0 and not advice(tab).contains("mm")
}

test "a drag measures from dot to dot" {
  tab = open_pool()
  slide(tab)
  pull(tab, brick_dot(6) + point(2.0, 3.0), brick_dot(13) - point(2.0, 3.0))
  tab.pointer_up()
  expect advice(tab) == "Brick went 120 mm in 7 gaps: 17.1 mm a flash, on a course of 302°."
}

test "the ruler works before any slide, and comes off when the bowls are slid" {
  tab = open_pool()
  pull(tab, point(200.0, 100.0), point(200.0, 300.0))
  tab.pointer_up()
  expect advice(tab) == "The ruler reads 200 mm."
  slide(tab)
  expect not advice(tab).contains("mm")
}

test "a ruler that's laid on old trails during a slide doesn't stay on the new ones" {
  tab = open_pool()
  slide(tab)
  tab.click("Aim Gold")
  tab.click("Slide")
  tab.click("Bump 1b, Ash and Damson")
  tab.click("Ash after: 36. Measure it")
  wait_for_halt()
  expect not advice(tab).contains("mm") and tab.attribute("Show slide 2", "aria-pressed") == "true"
}

test "the ruler doesn't follow the player to another pool" {
  tab = open_pool("/?pool=2")
  slide(tab)
  tab.click("Pool 1")
  slide(tab)
  tab.click("Bump 1b, Ash and Damson")
  tab.click("Ash after: 36. Measure it")
  expect advice(tab).contains("mm")
  tab.click("Pool 2")
  expect not advice(tab).contains("mm")
}

test "a drag from a dot that lies just beside a bowl measures, and spends no slide" {
  tab = open_pool()
  slide(tab)

  // Brick's last dot but one is 3 mm clear of where Brick comes to rest.
  pull(tab, point(-426.2, 30.1), brick_dot(15))
  tab.pointer_up()
  wait_for_halt()
  expect tab.is_disabled("Show slide 2")
  expect advice(tab) == "The ruler reads 103 mm."
}

test "a tap on a trail between two dots lays the ruler along it" {
  tab = open_pool()
  slide(tab)

  // This is halfway between Ash's dots at flashes 12 and 13, on its way from the rim to Damson.
  tap_at(tab, point(213.7, 246.5))
  expect advice(tab) == "Ash went 471 mm in 11 gaps: 42.8 mm a flash, on a course of 19°."
}

test "the keys can measure a trail that runs from the rim, which no bump's close-up has" {
  tab = open_pool()
  slide(tab)
  for _ in 0..6 { tab.press("m") }
  expect advice(tab) == "Brick went 34 mm in 2 gaps: 17.0 mm a flash, on a course of 45°."
}

test "the keys go round every trail that a tap can measure" {
  set_time_limit(2m)
  (number, bowl) = (each(12, 223), each(Bowl.ash, Bowl.fern))
  tab = open_pool("/?pool={number}")
  for key in ["escape", bowl.initial.lower_ascii()] { tab.press(key) }
  tab.click("Slide")
  wait_for_halt()
  readings = rulers_for(Turn { bowl }.glide(number)).map(ruler => ruler.describe())
  for reading in readings + [readings[0]] {
    tab.press("m")
    expect advice(tab) == reading
  }
}

// The water has next to no red, so this is how much of Gold's color is seen over it.
fn red_at(tab: BrowserTab, place: Point) -> Int {
  color = color_at(tab, place)
  Int(color.r) * color.a / 255
}

test "a slow bowl's dots can be counted on a desk's screen" {
  set_time_limit(2m)
  leg = first_glide(223, direct_slide(223, :ash, :gold)).path(:gold)[3]
  expect leg.velocity.step().length().is_near(8.3, 0.1)
  tab = open_pool("/?pool=223")
  (width, height) = each((1440, 900), (1366, 768), (1920, 1080))
  tab.resize(width, height)
  slide(tab)

  // These dots are clear of the pace marks and of Gold itself.
  for flash in leg.first_dot() + 3..leg.first_dot() + 10 {
    (dot, between) = (leg.place_at(F64(flash)), leg.place_at(F64(flash) + 0.5))
    expect red_at(tab, dot) > 220 and red_at(tab, between) < 130
  }
}
