// The page as a whole. Each of its topics has a file in page_tests/.
import test_tabs { css, wait }
import ./bowls { Bowl }
import ./layout { scatter }
import ./page_tests/player {
  advice, ash_place, chosen_bumps, figures, gold_place, open_pool, pool_and_total, pull, shows_lid,
  slide, wait_for_halt, write_counts,
}

with test_tabs

test "each bowl is drawn in its place, in its own color" {
  tab = open_pool()
  expect tab.texts(css("h1")) == ["Covered Bowls Adrift"]
  for at, place in scatter(1) { expect shows_lid(tab, Bowl.all[at], place) }
  expect not shows_lid(tab, :brick, scatter(1)[0])
}

test "README.md's example goes just as it's shown" {
  set_time_limit(2m)
  tab = open_pool("/?pool=7")
  expect pool_and_total(tab) == ["Pool 7", "22"] and tab.value("Speed") == "60"
  expect advice(tab) == "Ash will hit Fern directly."
  slide(tab)
  expect chosen_bumps(tab) == ["1a"]
  tab.click("Fern after: 30. Measure it")
  expect advice(tab) == "Fern went 330 mm in 11 gaps: 30.0 mm a flash, on a course of 310°."
  tab.click("Ash after: 30. Measure it")
  expect advice(tab) == "Ash went 270 mm in 9 gaps: 30.0 mm a flash, on a course of 130°."
  expect figures(tab) == "before 60, after 30, kick 90, before 0, after 30, kick 30"
  tab.click("Fern: 2")
  expect tab.texts(css(".fit"))[0] == "balance"
}

test "the sound stays off once it's turned off" {
  tab = open_pool()
  tab.click("Turn sound off")
  tab.reload()
  expect tab.is_visible("Turn sound on")
}

test "with reduced motion, a slide's trails appear at once, and Replay still plays it" {
  tab = open_pool()
  tab.set_reduced_motion(true)
  tab.click("Slide")
  expect tab.count(css(".ratio")) == 2 and not shows_lid(tab, :ash, ash_place)
  tab.click("Replay")
  expect shows_lid(tab, :ash, ash_place)
}

test "on a phone nothing overflows, and lifting the lids brings the pool into view" {
  tab = open_pool()
  tab.resize(360, 700)
  slide(tab)
  expect not tab.overflows_horizontally(css("html"))
  write_counts(tab, [5, 4, 4, 3, 5, 2])
  expect tab.bounding_box(css("#scene")).y < 0.0
  tab.click("Lift the lids")
  wait(1s)
  expect tab.bounding_box(css("#scene")).y > -1.0
  expect advice(tab) == "The lids are off. Solved in 1 slide!"
}

test "random play never panics" {
  set_time_limit(2m)
  tab = open_pool()
  tab.set_reduced_motion(true)
  slide(tab)
  tab.run_random_steps(80)
}
