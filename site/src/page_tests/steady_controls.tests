// The controls under the pool keep their places, so that no tap lands on Slide by surprise.
import test_tabs { BoundingBox, BrowserTab, css, wait }
import /site/src/plane { Point, point }
import ./player {
  advice, aim_at, brick_dot, lift_anyway, open_on, open_on_phone, slide, touch, wait_for_halt,
}

with test_tabs

fn controls(tab: BrowserTab) -> List<BoundingBox> {
  tab.bounding_boxes(css(".controls button, .controls input"))
}

fn middle_of(box: BoundingBox) -> Point { point(box.x + box.width / 2.0, box.y + box.height / 2.0) }

// Taps a place in the window, whatever is there.
fn tap_screen(tab: BrowserTab, place: Point) {
  page = tab.bounding_box(css(".page"))
  tab.finger_down(css(".page"), place.x - page.x, place.y - page.y)
  tab.finger_up()
  wait(500ms)
}

test "two taps in one place on Gold's button aim it twice, though the ruler was laid" {
  set_time_limit(2m)
  tab = open_on_phone("/", width: each(320, 360, 390, 412))
  slide(tab)
  places = controls(tab)
  touch(tab, brick_dot(10))
  tab.finger_up()
  expect advice(tab).starts_with("Brick went 326 mm") and controls(tab) == places
  place = middle_of(tab.bounding_box("Aim Gold")) + point(0.0, 5.0)
  for target in ["Ember", "Cobalt"] {
    tap_screen(tab, place)
    expect advice(tab) == "Gold will hit {target} directly." and controls(tab) == places
  }

  expect tab.is_enabled("Show slide 1") and tab.is_disabled("Show slide 2")
}

// The controls' places on the page, which doesn't depend on how far it's scrolled.
fn layout(tab: BrowserTab) -> List<BoundingBox> {
  pool = tab.bounding_box(css(".pool"))
  controls(tab).map(box => BoundingBox { ..box, y: (box.y - pool.y).round_to(2) })
}

fn expect_steady(tab: BrowserTab, places: [BoundingBox]) {
  expect layout(tab) == places
  (pool, sentence) = (tab.bounding_box(css(".pool")), tab.bounding_box(css(".advice")))
  expect pool.y + pool.height <= sentence.y and sentence.y + sentence.height <= controls(tab)[0].y
  expect not tab.overflows_horizontally(css(".advice, html"))
}

test "at any width, no sentence moves the controls, and each has room to be read" {
  set_time_limit(3m)
  tab = open_on(each(true, false), "/?pool=2")
  tab.set_reduced_motion(true)
  aim_at(tab, :ember, :ash)
  tab.click("Slide")
  for width in [1440, 1280, 1220, 1024, 870, 860, 700, 620, 540, 412, 390, 360, 340, 320] {
    tab.resize(width, 800)
    places = layout(tab)

    // The first trail that M measures has pace marks, whose sentence is the longest kind.
    for at, key in ["m", "m", "g", "escape"] {
      tab.press(key)
      expect advice(tab).starts_with("On pace marks") == (at == 0)
      expect_steady(tab, places)
    }
  }

  places = layout(tab)
  tab.press("r")
  expect_steady(tab, places)
  wait_for_halt()
  lift_anyway(tab)
  expect_steady(tab, places)
}

// Taps twice on a part of `button` that lies where its first tap will bring Slide.
fn tap_twice_over_slide(tab: BrowserTab, button: Str, slide_box: BoundingBox) {
  box = tab.bounding_box(button)
  expect box.overlaps(slide_box)
  place = point(max(box.x, slide_box.x), max(box.y, slide_box.y)) + point(4.0, 4.0)
  tap_screen(tab, place)
  expect tab.bounding_box("Slide") == slide_box
  tap_screen(tab, place)
}

test "a second tap spends no slide where a speed's button has scrolled Slide under it" {
  set_time_limit(2m)
  button = "Brick after: 17. Measure it"
  tab = open_on_phone("/")
  slide(tab)
  tab.tap("Aim Gold")
  tab.scroll_by(css(".notebook"), 0.0, 200.0)
  tab.tap(button)
  slide_box = tab.bounding_box("Slide")
  tab.scroll_by(css(".notebook"), 0.0, tab.bounding_box(button).y - slide_box.y)
  tap_twice_over_slide(tab, button, slide_box)
  wait(5s)
  expect tab.is_disabled("Show slide 2")
  slide(tab)
  expect tab.is_enabled("Show slide 2")
}

test "a second tap spends no slide where the next pool has brought Slide under it" {
  set_time_limit(2m)
  tab = open_on_phone("/", height: 640)
  slide_box = tab.bounding_box("Slide")
  lift_anyway(tab)
  wait(3s)
  tab.scroll_by(css(".counts"), 0.0, 2000.0)
  tap_twice_over_slide(tab, "Next pool", slide_box)
  wait(5s)
  expect tab.is_visible("Pool 2") and tab.is_disabled("Show slide 1")
  slide(tab)
  expect tab.is_enabled("Show slide 1")
}
