import test_tabs { css, wait }
import ./bowls { Bowl }
import ./layout { scatter }
import ./player {
  advice, ash_place, gold_place, open_pool, pull, shows_lid, wait_for_halt, slide, write_counts,
}

with test_tabs

test "each bowl is drawn in its place, in its own color" {
  tab = open_pool()
  expect tab.texts(css("h1")) == ["Covered Bowls Adrift"]
  for at, place in scatter(1) { expect shows_lid(tab, Bowl.all[at], place) }
  expect not shows_lid(tab, :brick, scatter(1)[0])
}

test "a slide can be aimed and made with the keys alone" {
  tab = open_pool()
  for key in ["a", ",", ","] { tab.press(key) }
  expect advice(tab) == "Ash will glance off Gold at 7°."
  for key in [".", ".", "j", "j", "k"] { tab.press(key) }
  expect advice(tab) == "Ash will hit Gold directly." and tab.value("Speed") == "59"
  for key in ["s", "s", "r", "b", "s"] { tab.press(key) }
  wait_for_halt()
  expect tab.is_enabled("Show slide 1") and tab.is_disabled("Show slide 2")
  expect tab.texts(css(".readings b"))[0] == "59"
}

test "Escape in the middle of a drag calls the slide off" {
  tab = open_pool()
  pull(tab, ash_place, gold_place)
  tab.press("escape")
  tab.pointer_up()
  wait(1s)
  expect shows_lid(tab, :ash, ash_place) and tab.is_disabled("Slide") and tab.is_enabled("Aim Ash")
}

test "keys don't reach the pool while the guide is open" {
  tab = open_pool()
  tab.click("How to play")
  expect tab.is_visible("Weighing")
  tab.press("s")
  tab.press("escape")
  expect not tab.is_visible("Weighing") and advice(tab) == "Ash will hit Brick directly."
}

test "the sound stays off once it's turned off" {
  tab = open_pool()
  tab.click("Turn sound off")
  tab.reload()
  expect tab.is_visible("Turn sound on")
}

test "with reduced motion, a slide's trails appear at once, and Replay still plays it" {
  tab = open_pool()
  tab.set_reduced_motion(true)
  tab.click("Slide")
  expect tab.count(css(".ratio")) == 2 and not shows_lid(tab, :ash, ash_place)
  tab.click("Replay")
  expect shows_lid(tab, :ash, ash_place)
}

test "on a phone nothing overflows, and lifting the lids brings the pool into view" {
  tab = open_pool()
  tab.resize(360, 700)
  slide(tab)
  expect not tab.overflows_horizontally(css("html"))
  write_counts(tab, [5, 4, 4, 3, 5, 2])
  expect tab.bounding_box(css("#scene")).y < 0.0
  tab.click("Lift the lids")
  wait(1s)
  expect tab.bounding_box(css("#scene")).y > -1.0
  expect advice(tab) == "The lids are off. Solved in 1 slide!"
}

test "random play never panics" {
  set_time_limit(2m)
  tab = open_pool()
  tab.set_reduced_motion(true)
  slide(tab)
  tab.run_random_steps(80)
}
