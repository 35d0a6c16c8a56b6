// Nothing on the page gives a count away while the lids are on.
import test_tabs { BrowserTab, TestColor }
import /site/src/bowls { Bowl, deal }
import /site/src/plane { heading, point }
import ./player { advice, ash_place, color_at, lift_anyway, open_pool, write_counts }

with test_tabs

// These two pools were found by a search. They have the same total, and in both the opening slide
// is at Gold, whose places are within 0.005 mm. But no hidden count is the same.
const heavy_pool = 405_691
const light_pool = 513_455
const gold_place = point(-166.4, 166.7)

fn both() -> [BrowserTab; 2] {
  [
    open_pool("/?pool={heavy_pool}", browser: "one"),
    open_pool("/?pool={light_pool}", browser: "other"),
  ]
}

// Every word and label on the page, but for the numbers of this pool and its neighbors.
fn words(tab: BrowserTab, pool: Int) -> Text {
  var text = tab.screen()
  for offset in -1..=1 { text = text.replace("{pool + offset}", "N") }
  text
}

fn read_alike(heavy: BrowserTab, light: BrowserTab) -> Bool {
  words(heavy, heavy_pool) == words(light, light_pool)
}

// Along the aiming guide, and in a spiral over Gold's lid, its edge and its shadow.
fn colors(tab: BrowserTab) -> List<TestColor> {
  guide = List.filled_by(16, step => ash_place.mix(gold_place, F64(step) / 10.0))
  spiral = List.filled_by(32, step => gold_place + heading(2.4 * F64(step)) * (2.5 * F64(step)))
  (guide + spiral).map(place => color_at(tab, place))
}

// The smoothing of an edge can differ a little, since the places aren't quite the same.
fn look_alike(one: BrowserTab, other: BrowserTab) -> Bool {
  (ours, theirs) = (colors(one), colors(other))
  List
    .filled_by(ours.size, at => {
      (a, b) = (ours[at], theirs[at])
      [a.r - b.r, a.g - b.g, a.b - b.b, a.a - b.a].all(difference => difference.abs() <= 2)
    })
    .all(it => it)
}

test "the guide and a closed bowl look the same for any load" {
  set_time_limit(4m)
  expect Bowl.all.map(bowl => deal(heavy_pool).pearls_in(bowl)) == [0, 0, 1, 2, 4, 5, 6]
  expect Bowl.all.map(bowl => deal(light_pool).pearls_in(bowl)) == [0, 5, 2, 6, 1, 3, 1]
  [heavy, light] = both()
  expect advice(heavy) == "Ash will hit Gold directly." and look_alike(heavy, light)

  // The count that's pinned to Gold is right in just one of them.
  for tab in [heavy, light] { tab.click("Gold: 6") }
  expect look_alike(heavy, light)
  for tab in [heavy, light] {
    tab.set_reduced_motion(true)
    lift_anyway(tab)
  }

  expect not look_alike(heavy, light)
}

test "nothing that the page says tells right counts from wrong ones, until the lids are off" {
  set_time_limit(2m)
  [heavy, light] = both()
  expect read_alike(heavy, light)
  for tab in [heavy, light] { write_counts(tab, [0, 1, 2, 4, 5]) }
  expect read_alike(heavy, light)
  for tab in [heavy, light] { tab.click("Lift the lids") }
  expect heavy.is_visible("Not yet") and read_alike(heavy, light)
  for tab in [heavy, light] {
    tab.click("Not yet")
    tab.click("Gold: 6")
  }

  expect read_alike(heavy, light)
  expect heavy.attribute("Lift the lids", "class") == light.attribute("Lift the lids", "class")

  for tab in [heavy, light] { tab.click("Lift the lids") }
  expect heavy.is_visible("Solved in 0 slides!") and not read_alike(heavy, light)
}
