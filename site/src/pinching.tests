// More than one finger at a time.
import test_tabs { BrowserTab }
import ./plane { point }
import ./player {
  ash_place, brick_dot, brick_place, drag_finger, kicks, open_on_phone, slide, touch, wait_for_halt,
}

with test_tabs

const open_water = point(250.0, 330.0)

fn saved(tab: BrowserTab) -> Text? { tab.stored(:local, "covered-bowls") }

type Pinch = spread | after_a_drag | first_drags_on

test "a pinch slides nothing, and one finger then slides as usual" {
  set_time_limit(2m)
  (pinch, lifted_first) =
    each((Pinch.spread, 1), (Pinch.spread, 2), (Pinch.after_a_drag, 1), (Pinch.first_drags_on, 2))
  tab = open_on_phone("/")
  touch(tab, ash_place)
  if pinch == :after_a_drag { drag_finger(tab, brick_place) }
  touch(tab, open_water, finger: 2)
  if pinch == :spread {
    drag_finger(tab, point(-150.0, 330.0))
    drag_finger(tab, point(350.0, 330.0), finger: 2)
  }

  tab.finger_up(finger: lifted_first)
  if pinch == :first_drags_on { drag_finger(tab, brick_place) }
  tab.finger_up(finger: 3 - lifted_first)
  expect saved(tab) is none

  touch(tab, ash_place)
  drag_finger(tab, brick_place)
  tab.finger_up()
  wait_for_halt()
  expect kicks(tab)[0] == "A 103 : 17 B" and tab.is_disabled("Show slide 2")
}

test "a drag along a trail notes a reading only if no second finger is down" {
  set_time_limit(2m)
  tab = open_on_phone("/")
  slide(tab)
  unmeasured = saved(tab)
  has_company = each(true, false)
  touch(tab, brick_dot(6))
  if has_company { touch(tab, open_water, finger: 2) }
  drag_finger(tab, brick_dot(13))
  tab.finger_up()
  if has_company { tab.finger_up(finger: 2) }
  expect (saved(tab) == unmeasured) == has_company
}
