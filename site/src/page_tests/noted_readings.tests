// Which measurements are noted, going by what the page saves.
import test_tabs { BrowserTab }
import /site/src/plane { point }
import ./player {
  advice, brick_dot, choose_help, lift_anyway, open_pool, point_at, pull, saved_sheet, slide,
  tap_at,
}

with test_tabs

fn noted(tab: BrowserTab) -> List<Text> {
  saved_sheet(tab).readings.map((trail, it) => {
    "{trail.slide} {trail.bowl.title} {trail.leg}: {it.length} in {it.gaps} on {it.course else -1}"
  })
}

test "a tap, M and the close-up's buttons each note a reading, at every level of help" {
  set_time_limit(2m)
  (help, shown) = each(("Full help", "43"), ("Readings only", "43"), ("Ruler only", "?"))
  tab = open_pool()
  choose_help(tab, help)
  slide(tab)
  expect noted(tab) == []
  tab.click("Ash after: {shown}. Measure it")
  tab.press("m")
  tap_at(tab, brick_dot(10))
  expect noted(tab)
    == ["0 Ash 1: 257 in 6 on 122", "0 Ash 2: 471 in 11 on 19", "0 Brick 1: 326 in 19 on 302"]
}

test "a drag is noted only where it's let go, and not if it's called off" {
  set_time_limit(2m)
  tab = open_pool()
  slide(tab)
  pull(tab, brick_dot(4), brick_dot(14))
  tab.press("escape")
  tab.pointer_up()
  pull(tab, brick_dot(4), brick_dot(14))
  point_at(tab, point(0.0, -400.0))
  tab.pointer_up()
  pull(tab, brick_dot(4), brick_dot(14))
  expect advice(tab).starts_with("Brick went 171 mm in 10 gaps") and noted(tab) == []
  point_at(tab, brick_dot(7))
  tab.pointer_up()
  expect noted(tab) == ["0 Brick 1: 51 in 3 on 302"]
}

test "a reading is noted for the slide that's shown, and a drag doesn't outlast its slide" {
  set_time_limit(2m)
  tab = open_pool()
  slide(tab)
  tab.click("Aim Gold")
  slide(tab)
  tab.click("Show slide 1")
  pull(tab, brick_dot(4), brick_dot(7))
  tab.pointer_up()
  expect noted(tab) == ["0 Brick 1: 51 in 3 on 302"]

  pull(tab, brick_dot(4), brick_dot(14))
  tab.press_in("Show slide 2", "enter")
  point_at(tab, brick_dot(10))
  tab.pointer_up()
  expect not advice(tab).contains("mm") and noted(tab).size == 1
  tab.press("m")
  expect noted(tab)[1].starts_with("1 ")
}

test "with the lids off the ruler still reads, but nothing more is noted" {
  set_time_limit(2m)
  tab = open_pool()
  slide(tab)
  pull(tab, brick_dot(4), brick_dot(7))
  tab.pointer_up()
  lift_anyway(tab)
  tab.click("Brick after: 17. Measure it")
  expect advice(tab) == "Brick went 326 mm in 19 gaps: 17.2 mm a flash, on a course of 302°."
  expect noted(tab) == ["0 Brick 1: 51 in 3 on 302"]
}
