// The controls under the pool keep their places, so that no tap lands on Slide by surprise.
import test_tabs { BoundingBox, BrowserTab, css, wait }
import ./plane { Point, point }
import ./player { advice, brick_dot, open_on_phone, slide, touch }

with test_tabs

fn controls(tab: BrowserTab) -> List<BoundingBox> {
  tab.bounding_boxes(css(".controls button, .controls input"))
}

fn middle_of(box: BoundingBox) -> Point { point(box.x + box.width / 2.0, box.y + box.height / 2.0) }

// Taps a place in the window, whatever is there.
fn tap_screen(tab: BrowserTab, place: Point) {
  page = tab.bounding_box(css(".page"))
  tab.finger_down(css(".page"), place.x - page.x, place.y - page.y)
  tab.finger_up()
  wait(500ms)
}

test "two taps in one place on Gold's button aim it twice, though the ruler was laid" {
  set_time_limit(2m)
  tab = open_on_phone("/", width: each(320, 360, 390, 412))
  slide(tab)
  places = controls(tab)
  touch(tab, brick_dot(10))
  tab.finger_up()
  expect advice(tab).starts_with("Brick went 326 mm") and controls(tab) == places
  place = middle_of(tab.bounding_box("Aim Gold")) + point(0.0, 5.0)
  for target in ["Ember", "Cobalt"] {
    tap_screen(tab, place)
    expect advice(tab) == "Gold will hit {target} directly." and controls(tab) == places
  }

  expect tab.is_enabled("Show slide 1") and tab.is_disabled("Show slide 2")
}
