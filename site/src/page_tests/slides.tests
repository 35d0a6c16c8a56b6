// Aiming with the buttons, and watching a slide.
import test_tabs { wait }
import /site/src/aim { forecast }
import /site/src/bowls { deal }
import /site/src/glide { play_all, resting_places }
import /site/src/layout { scatter }
import ./player {
  advice, ash_place, brick_place, idle_advice, open_pool, past_brick, saved_sheet, shows_color,
  shows_lid, slide, tap_at, wait_for_halt,
}

with test_tabs

test "the opening slide leaves evenly spaced dots behind Brick" {
  tab = open_pool()
  expect advice(tab) == "Ash will hit Brick directly."
  slide(tab)
  expect not shows_lid(tab, :ash, ash_place) and not shows_lid(tab, :brick, brick_place)

  // They meet at time 97.2 / 60, and Brick, which weighs 6, leaves at 2 * 60 / 7.
  for flash in 6..=18 {
    expect shows_color(tab, :brick, past_brick((F64(flash) - 1.62) * 17.143))
    expect not shows_color(tab, :brick, past_brick((F64(flash) - 1.12) * 17.143))
  }
}

test "a slower slide leaves its dots closer together" {
  tab = open_pool()
  tab.type("Speed", "42")
  slide(tab)
  for flash in 8..=18 {
    expect shows_color(tab, :brick, past_brick((F64(flash) - 2.314) * 12.0))
  }
}

test "dots appear only as the bowl gets to them, and nothing can be slid meanwhile" {
  tab = open_pool()
  tab.click("Slide")
  wait(1s)
  expect not shows_color(tab, :brick, past_brick(16.38 * 17.143))
  expect tab.is_disabled("Slide") and tab.is_disabled("Aim Fern")
  wait(4s)
  expect shows_color(tab, :brick, past_brick(16.38 * 17.143)) and tab.is_enabled("Aim Fern")
}

test "the buttons pick a bowl, go round its targets and turn it" {
  tab = open_pool()
  tab.click("Aim Ash")
  expect advice(tab) == "Ash will hit Gold directly."
  tab.click("Turn left")
  expect advice(tab) == "Ash will glance off Gold at 3°."
  tab.click("Turn right")
  expect advice(tab) == "Ash will hit Gold directly."
  tab.click("Aim Fern")
  expect advice(tab) == "Fern will hit Damson directly."
}

test "a reload in the middle of a slide keeps the slide" {
  tab = open_pool()
  tab.click("Slide")
  wait(400ms)
  tab.reload()
  expect shows_color(tab, :brick, past_brick(16.38 * 17.143))
  expect advice(tab) == idle_advice
}

test "there are seven slides and no more" {
  set_time_limit(2m)
  tab = open_pool()
  for _ in 0..7 {
    tab.click("Aim Gold")
    slide(tab)
  }

  expect advice(tab) == "That was the last slide. Write your counts, and lift the lids."
    and tab.is_disabled("Aim Gold")
}

test "the game goes on when the browser can't save" {
  tab = open_pool()
  tab.set_storage_full(true)
  slide(tab)
  expect shows_color(tab, :brick, past_brick(16.38 * 17.143))
}

test "the guide shows which way the struck bowl will go" {
  tab = open_pool()
  expect shows_color(tab, :brick, past_brick(100.0))
  tab.click("Aim Ash")
  expect not shows_color(tab, :brick, past_brick(100.0))
}

test "turning the aim after measuring says where the slide will now go" {
  tab = open_pool()
  slide(tab)
  tab.click("Aim Gold")
  tab.click("Brick after: 17. Measure it")
  tab.click("Turn left")
  expect advice(tab) == "Gold will glance off Ember at 2°."
}

type Distraction = ruler | replay

test "a slide goes where the page last said that it would, whatever came between" {
  set_time_limit(2m)
  (distraction, key) = (each(Distraction.ruler, Distraction.replay), each(",", ".", "k", "g", "f"))
  tab = open_pool()
  slide(tab)
  tab.press("g")
  var promised = advice(tab)
  match distraction {
    :ruler => tap_at(tab, past_brick(150.0))
    :replay => tab.press("r")
  }

  expect advice(tab) != promised
  tab.press(key)
  if advice(tab).contains(" will ") { promised = advice(tab) }
  wait_for_halt()
  tab.press("s")

  slides = saved_sheet(tab).slides
  places = resting_places(scatter(1), play_all(deal(1), scatter(1), slides[..1]))
  expect forecast(places, slides[1]).describe() == promised
}
