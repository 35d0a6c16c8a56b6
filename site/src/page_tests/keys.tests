// The game's keys, wherever the focus is.
import test_tabs { BrowserTab, css, role, wait }
import /site/src/bowls { Bowl }
import /site/src/state/keys
import ./player {
  advice, ash_place, choose_help, gold_place, idle_advice, is_by_hand, lift_with, open_pool, pull,
  saved_text, shows_lid, slide, wait_for_halt, ways,
}

with test_tabs

const levels = "How much help"
const ferns_count = "Try a count for Fern"
const on_ashs_trail = "Ash went 120 mm in 2 gaps: 60.0 mm a flash, on a course of 310°."

test "a slide can be aimed and made with the keys alone" {
  tab = open_pool()
  for key in ["a", ",", ","] { tab.press(key) }
  expect advice(tab) == "Ash will glance off Gold at 7°."
  for key in [".", ".", "j", "j", "k"] { tab.press(key) }
  expect advice(tab) == "Ash will hit Gold directly." and tab.value("Speed") == "59"
  for key in ["s", "s", "r", "b", "s"] { tab.press(key) }
  wait_for_halt()
  expect tab.is_enabled("Show slide 1") and tab.is_disabled("Show slide 2")
  expect tab.texts(css(".readings b"))[0] == "59"
}

test "the keys stop at the speed's ends, and do nothing where there's no trail or aim" {
  set_time_limit(2m)
  tab = open_pool()
  tab.type("Speed", "69")
  for _ in 0..3 { tab.press("k") }
  expect tab.value("Speed") == "70"
  for _ in 0..35 { tab.press("j") }
  expect tab.value("Speed") == "40"

  shown = tab.screen()
  for key in ["m", "r"] {
    tab.press(key)
    expect tab.screen() == shown
  }

  for key in ["escape", ",", "s"] { tab.press(key) }
  wait_for_halt()
  expect advice(tab) == idle_advice and tab.is_disabled("Show slide 1") and saved_text(tab) is none

  for key in ["a", "s"] { tab.press(key) }
  wait_for_halt()
  expect tab.texts(css(".ratio")) == ["69 : 11"]
  expect ways(tab) == "1,190 ways to share the pearls still fit."
}

test "Escape in the middle of a drag calls the slide off" {
  tab = open_pool()
  pull(tab, ash_place, gold_place)
  tab.press("escape")
  tab.pointer_up()
  wait(1s)
  expect shows_lid(tab, :ash, ash_place) and tab.is_disabled("Slide") and tab.is_enabled("Aim Ash")
}

test "keys don't reach the pool while the guide is open" {
  tab = open_pool()
  tab.click("How to play")
  expect tab.is_visible("Weighing")
  tab.press("s")
  tab.press("escape")
  expect not tab.is_visible("Weighing") and advice(tab) == "Ash will hit Brick directly."
}

test "F aims Fern just after a level is chosen, and the pool keeps its seal" {
  set_time_limit(2m)
  tab = open_pool("/?pool=7")
  tab.click(levels)
  for key in ["down", "down", "enter", "f"] { tab.press(key) }
  expect tab.value(levels) == "ruler" and advice(tab) == "Fern will hit Ash directly."
  slide(tab)
  expect is_by_hand(tab)
  lift_with(tab, [5, 2, 6, 6, 2, 1])
  expect tab.is_visible(role(:img, "3 of 3 stars")) and tab.texts(css(".seal")) == ["By hand"]
}

test "M measures and R replays with the focus on the list of levels" {
  tab = open_pool("/?pool=7")
  slide(tab)
  choose_help(tab, "Ruler only")
  tab.press_in(levels, "m")
  expect advice(tab) == on_ashs_trail and not shows_lid(tab, :ash, ash_place)
  tab.press("r")
  expect shows_lid(tab, :ash, ash_place) and tab.value(levels) == "ruler"
}

test "M measures with the focus on a count in the close-up" {
  tab = open_pool("/?pool=7")
  slide(tab)
  tab.type(ferns_count, "2")
  tab.press_in(ferns_count, "m")
  expect advice(tab) == on_ashs_trail and tab.value(ferns_count) == "2"
}

test "the arrow keys work a closed list, and a digit chooses a count" {
  tab = open_pool("/?pool=7")
  slide(tab)
  tab.press_in(ferns_count, "3")
  tab.press("down")
  expect tab.is_checked("Fern: 4")
  tab.press_in(levels, "down")
  expect tab.value(levels) == "readings"
}

test "an open list keeps its keys" {
  tab = open_pool("/?pool=7")
  tab.click(levels)
  for key in ["s", "g", "escape"] { tab.press(key) }
  expect advice(tab) == "Ash will hit Fern directly."
  tab.press("g")
  expect advice(tab).starts_with("Gold will hit")
}

fn after_opening(level: Str, browser: Str) -> BrowserTab {
  tab = open_pool("/?pool=7", browser: browser)
  tab.set_reduced_motion(true)
  tab.click("Slide")
  tab.click("Fern: 2")
  choose_help(tab, level)
  tab
}

// A player may hold a key down, or press it with Shift, since "How to play" shows capitals.
fn strike(tab: BrowserTab, key: Str) {
  if key[0] is 'a'..='z' { tab.press("shift+{key}") }
  tab.key_down(key)
  tab.key_repeat(key)
  tab.key_up(key)
}

test "each of the game's keys does the same wherever the focus is, and changes no choice" {
  set_time_limit(3m)
  (level, control) = each(
    ("Ruler only", levels),
    ("Full help", ferns_count),
    ("Full help", "Fern: 2"),
    ("Full help", "Speed"),
  )
  (tab, plain) = (after_opening(level, "one"), after_opening(level, "other"))
  chosen = tab.value(levels)
  for key in Bowl.all.map(it => it.initial.lower_ascii()) + keys.commands.map(it => Text(it.keys)) {
    tab.focus(control)
    plain.focus("How to play")
    for pressed in [tab, plain] { strike(pressed, key) }
    expect tab.value(levels) == chosen and tab.is_checked("Fern: 2")
    expect advice(tab) == advice(plain) and tab.value("Speed") == plain.value("Speed")
    expect saved_text(tab) == saved_text(plain)

    // A new slide takes Fern out of the close-up.
    if key == "s" {
      for pressed in [tab, plain] { pressed.click("Show slide 1") }
    }
  }
}
