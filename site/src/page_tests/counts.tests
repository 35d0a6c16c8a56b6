// Writing the counts, and having them marked.
import math { tau }
import test_tabs { BrowserTab, css, role, wait }
import /site/src/plane { Point, heading, point }
import ./player {
  ash_place, brick_place, color_at, gold_place, lift_anyway, lift_with, open_pool, pull,
  saved_sheet, shows_lid, slide, write_counts,
}

with test_tabs

fn tally(tab: BrowserTab) -> Text { tab.texts(css(".tally")).join("") }

// Counts the light patches on a circle inside an open bowl.
fn pearls_seen(tab: BrowserTab, place: Point) -> Int {
  is_light = List.filled_by(36, step => {
    color_at(tab, place + heading(tau * F64(step) / 36.0) * 14.5).b > 190
  })

  List.filled_by(36, step => is_light[step] and not is_light[(step + 1) % 36]).count(it => it)
}

test "the tally follows the counts, which outlast a reload" {
  tab = open_pool()
  expect tab.texts(css(".total")) == ["23"] and tally(tab) == "23 pearls left for 6 bowls."
  write_counts(tab, [6, 6, 0, 5, 5])
  expect tally(tab) == "1 pearl left for 1 bowl."
  tab.click("Gold: 3")
  expect tally(tab) == "That's 2 pearls too many."
  tab.click("Gold: 0")
  expect tally(tab) == "That's 1 pearl too few."
  tab.click("Gold: 1")
  expect tally(tab) == "Your counts add up to 23."
  tab.click("Brick: ?")
  tab.reload()
  expect tally(tab) == "6 pearls left for 1 bowl."
  expect tab.is_checked("Brick: ?")
    and tab.is_checked("Damson: 0")
    and not tab.is_checked("Gold: 3")
}

test "the right counts win stars, and end the pool" {
  tab = open_pool()
  slide(tab)
  lift_with(tab, [5, 4, 4, 3, 5, 2])
  expect tab.is_visible("Solved in 1 slide!") and tab.is_visible(role(:img, "3 of 3 stars"))
  expect tab.is_disabled("Aim Ash") and tab.count(role(:radio)) == 0
  tab.reload()
  expect tab.is_visible("Solved in 1 slide!")
}

test "wrong counts are marked, and the open bowls show the truth" {
  set_time_limit(2m)
  tab = open_pool()
  lift_with(tab, [4, 5, 4, 3, 5, 2])
  wait(3s)
  expect tab.is_visible("4 of 6 counts right.") and tab.is_visible(role(:img, "0 of 3 stars"))
  expect tab.texts(css(".truth")) == [5, 4, 4, 3, 5, 2].map(count => "{count} pearls")
  expect tab.texts(css(".mark")) == ["not 4", "not 5", "right", "right", "right", "right"]
  expect [ash_place, brick_place, gold_place].map(place => pearls_seen(tab, place)) == [0, 5, 2]
}

test "lifting the lids on an unfinished sheet asks first" {
  tab = open_pool()
  lift_with(tab, [5, 4, 4, 3, 5])
  expect tab.has_text(css("dialog"), "1 bowl has no count yet.")
  tab.click("Not yet")
  wait(3s)
  expect shows_lid(tab, :brick, brick_place)
  tab.click("Gold: 6")
  tab.click("Lift the lids")
  expect tab.has_text(css("dialog"), "Your counts add up to 27, but there are 23 pearls.")
  tab.click("Lift them")
  expect tab.is_visible("5 of 6 counts right.")
}

test "lids that are lifted in one tab end the game in another" {
  (first, second) = (open_pool(), open_pool())
  write_counts(first, [5, 4, 4])
  second.click("Ember: 3")
  expect tally(first) == "7 pearls left for 2 bowls."
  lift_anyway(second)
  expect first.is_visible("4 of 6 counts right.") and first.is_disabled("Slide")
}

test "a drag that's under way when another tab lifts the lids adds no slide" {
  set_time_limit(2m)
  (first, second) = (open_pool(), open_pool())
  pull(first, ash_place, gold_place)
  lift_anyway(second)
  lifted = saved_sheet(second)
  first.pointer_up()
  for key in ["a", "s"] { first.press(key) }
  expect saved_sheet(first) == lifted and lifted.is_lifted and lifted.slides.is_empty()
}

test "lids that are lifted after a wait keep what another tab did meanwhile" {
  set_time_limit(2m)
  (first, second) = (open_pool(), open_pool())
  first.click("Lift the lids")
  second.click("Slide")
  second.click("Brick: 5")
  first.click("Lift them")
  sheet = saved_sheet(first)
  expect sheet.is_lifted and sheet.slides.size == 1 and sheet.count_for(:brick) == 5
}

test "a written count is pinned to its bowl" {
  tab = open_pool()
  pin = brick_place + point(44.0, 42.0)
  expect color_at(tab, pin).a < 200
  tab.click("Brick: 1")
  expect color_at(tab, pin).a == 255 and color_at(tab, gold_place + point(44.0, 42.0)).a < 200
}
