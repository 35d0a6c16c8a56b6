// Aiming and sliding a bowl with a pointer.
import test_tabs { css, open_blank_tab }
import /site/src/plane { point }
import ./player {
  advice, ash_place, brick_place, gold_place, idle_advice, on_screen, open_pool, point_at, pull,
  shows_lid, tap_at, wait_for_halt,
}

with test_tabs

test "a drag aims a bowl, and letting go slides it" {
  tab = open_pool()
  pull(tab, gold_place, brick_place + point(8.0, 0.0))
  expect advice(tab) == "Gold will hit Brick directly."
  tab.pointer_up()
  wait_for_halt()
  expect not shows_lid(tab, :gold, gold_place) and not shows_lid(tab, :brick, brick_place)
}

test "a tap picks a bowl up without sliding it" {
  tab = open_pool()
  tap_at(tab, brick_place)
  wait_for_halt()
  expect advice(tab) == "Brick will hit Ash directly." and shows_lid(tab, :brick, brick_place)
}

test "dragging back to the bowl calls the slide off" {
  tab = open_pool()
  pull(tab, ash_place, gold_place)
  point_at(tab, ash_place)
  tab.pointer_up()
  expect advice(tab) == idle_advice
}

test "a bowl can't be grabbed while the others are moving" {
  tab = open_pool()
  tab.click("Slide")
  pull(tab, gold_place, brick_place)
  wait_for_halt()
  tab.pointer_up()
  expect tab.is_enabled("Aim Gold")
    and tab.is_disabled("Slide")
    and shows_lid(tab, :gold, gold_place)
}

test "only the main button picks a bowl" {
  // Gold is in the middle of the pool, where these clicks land.
  tab = open_pool()
  tab.right_click(css("#scene"))
  expect advice(tab) == "Ash will hit Brick directly."
  tab.click(css("#scene"))
  expect advice(tab) == "Gold will hit Ember directly."
}
