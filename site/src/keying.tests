// The game's keys, while one of the page's lists has the focus.
import test_tabs { css, role }
import ./player {
  advice, ash_place, choose_help, is_by_hand, open_pool, shows_lid, slide, write_counts,
}

with test_tabs

const levels = "How much help"
const ferns_count = "Try a count for Fern"
const on_ashs_trail = "Ash went 120 mm in 2 gaps: 60.0 mm a flash, on a course of 310°."

test "F aims Fern just after a level is chosen, and the pool keeps its seal" {
  set_time_limit(2m)
  tab = open_pool("/?pool=7")
  tab.click(levels)
  for key in ["down", "down", "enter", "f"] { tab.press(key) }
  expect tab.value(levels) == "ruler" and advice(tab) == "Fern will hit Ash directly."
  slide(tab)
  expect is_by_hand(tab)
  write_counts(tab, [5, 2, 6, 6, 2, 1])
  tab.click("Lift the lids")
  expect tab.is_visible(role(:img, "3 of 3 stars")) and tab.texts(css(".seal")) == ["By hand"]
}

test "M measures and R replays with the focus on the list of levels" {
  tab = open_pool("/?pool=7")
  slide(tab)
  choose_help(tab, "Ruler only")
  tab.press_in(levels, "m")
  expect advice(tab) == on_ashs_trail and not shows_lid(tab, :ash, ash_place)
  tab.press("r")
  expect shows_lid(tab, :ash, ash_place) and tab.value(levels) == "ruler"
}

test "M measures with the focus on a count in the close-up" {
  tab = open_pool("/?pool=7")
  slide(tab)
  tab.type(ferns_count, "2")
  tab.press_in(ferns_count, "m")
  expect advice(tab) == on_ashs_trail and tab.value(ferns_count) == "2"
}

test "the arrow keys work a closed list, and a digit chooses a count" {
  tab = open_pool("/?pool=7")
  slide(tab)
  tab.press_in(ferns_count, "3")
  tab.press("down")
  expect tab.is_checked("Fern: 4")
  tab.press_in(levels, "down")
  expect tab.value(levels) == "readings"
}

test "an open list keeps its keys" {
  tab = open_pool("/?pool=7")
  tab.click(levels)
  for key in ["s", "g", "escape"] { tab.press(key) }
  expect advice(tab) == "Ash will hit Fern directly."
  tab.press("g")
  expect advice(tab).starts_with("Gold will hit")
}
