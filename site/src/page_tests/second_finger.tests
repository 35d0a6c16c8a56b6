// More than one finger at a time.
import random
import test_tabs { css, open_blank_tab }
import /site/src/glide { halt_time }
import /site/src/plane { point }
import /site/src/sample_games { direct_slide, first_glide }
import ./player {
  advice, ash_place, brick_dot, brick_place, drag_finger, gold_place, idle_advice, kicks, on_screen,
  open_on_phone, pull, saved_text, slide, touch, wait_for_halt,
}

with test_tabs

const open_water = point(250.0, 330.0)

type Pinch = spread | after_a_drag | first_drags_on

test "a pinch slides nothing, and one finger then slides as usual" {
  set_time_limit(2m)
  (pinch, lifted_first) =
    each((Pinch.spread, 1), (Pinch.spread, 2), (Pinch.after_a_drag, 1), (Pinch.first_drags_on, 2))
  tab = open_on_phone("/")
  touch(tab, ash_place)
  if pinch == :after_a_drag { drag_finger(tab, brick_place) }
  touch(tab, open_water, finger: 2)
  if pinch == :spread {
    drag_finger(tab, point(-150.0, 330.0))
    drag_finger(tab, point(350.0, 330.0), finger: 2)
  }

  tab.finger_up(finger: lifted_first)
  if pinch == :first_drags_on { drag_finger(tab, brick_place) }
  tab.finger_up(finger: 3 - lifted_first)
  expect saved_text(tab) is none

  touch(tab, ash_place)
  drag_finger(tab, brick_place)
  tab.finger_up()
  wait_for_halt()
  expect kicks(tab)[0] == "A 103 : 17 B" and tab.is_disabled("Show slide 2")
}

test "a second finger calls the aim off, and a touch that's interrupted slides nothing" {
  tab = open_blank_tab()
  tab.add_touch_screen()
  tab.resize(390, 800)
  tab.visit("/")
  (ash, gold, brick) =
    (on_screen(tab, ash_place), on_screen(tab, gold_place), on_screen(tab, brick_place))
  tab.finger_down(css("#scene"), ash.x, ash.y)
  tab.finger_move(css("#scene"), gold.x, gold.y)
  tab.finger_down(css("#scene"), brick.x, brick.y, finger: 2)
  tab.finger_move(css("#scene"), 50.0, 150.0, finger: 2)
  tab.finger_up(finger: 2)
  expect advice(tab) == idle_advice
  tab.cancel_touch()

  tab.finger_down(css("#scene"), ash.x, ash.y)
  tab.finger_move(css("#scene"), gold.x, gold.y)
  expect advice(tab) == "Ash will hit Gold directly."
  tab.cancel_touch()
  expect advice(tab) == idle_advice
}

test "a drag along a trail notes a reading only if no second finger is down" {
  set_time_limit(2m)
  tab = open_on_phone("/")
  slide(tab)
  unmeasured = saved_text(tab)
  has_company = each(true, false)
  touch(tab, brick_dot(6))
  if has_company { touch(tab, open_water, finger: 2) }
  drag_finger(tab, brick_dot(13))
  tab.finger_up()
  if has_company { tab.finger_up(finger: 2) }
  expect (saved_text(tab) == unmeasured) == has_company
}

test "however several fingers come and go, nothing is slid or noted until all have lifted" {
  set_time_limit(3m)
  var rng = random.new(each(1, 2, 3))
  tab = open_on_phone("/")
  slide(tab)
  before = saved_text(tab)
  bowls = first_glide(1, direct_slide(1, :ash, :brick)).places_at(halt_time)
  places = bowls[..3] + [brick_dot(6), brick_dot(10), brick_dot(13), open_water]
  for _ in 0..8 {
    var down = List<Int>()
    for _step in 0..10 {
      (finger, place) = (1 + rng.below(3), places[rng.below(places.size)])
      if not down.has(finger) {
        touch(tab, place, finger: finger)
        down.push(finger)
      } else if down.size > 1 and rng.below(2) == 0 {
        tab.finger_up(finger: finger)
        down.retain(it => it != finger)
      } else {
        drag_finger(tab, place, finger: finger)
      }
    }

    rng.shuffle(edit down)
    for finger in down { tab.finger_up(finger: finger) }
    expect saved_text(tab) == before and tab.is_disabled("Slide")
  }

  touch(tab, bowls[0])
  drag_finger(tab, bowls[1])
  tab.finger_up()
  wait_for_halt()
  expect tab.is_enabled("Show slide 2")
}

test "a pinch with just one finger on the pool slides nothing, whichever lands first" {
  set_time_limit(2m)
  tab = open_on_phone("/")
  for finger in each([1, 2], [2, 1]) {
    if finger == 1 {
      touch(tab, ash_place)
    } else {
      tab.finger_down(css(".advice"), 100.0, 10.0, finger: 2)
    }
  }

  drag_finger(tab, brick_place)
  for finger in [1, 2] { tab.finger_up(finger: finger) }
  expect saved_text(tab) is none
}

test "the mouse can't slide a bowl while a finger is on the pool" {
  set_time_limit(2m)
  tab = open_on_phone("/")
  is_finger_first = each(true, false)
  if is_finger_first { touch(tab, open_water) }
  for _ in 0..2 {
    pull(tab, ash_place, brick_place)
    if not is_finger_first { touch(tab, open_water) }
    tab.pointer_up()
    if not is_finger_first { tab.finger_up() }
  }

  expect saved_text(tab) is none
}
