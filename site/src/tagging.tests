// The bumps' tags, as they're painted.
import test_tabs { BrowserTab, css }
import ./plane { Point, heading, point }
import ./player { color_at, difference, open_pool, slide, tap_at }

with test_tabs

fn chosen(tab: BrowserTab) -> List<Text> { tab.texts(css(".row-link[aria-current=true]")) }

test "a tap on a tag opens its bump, though a later bump was in the same place" {
  tab = open_pool("/?pool=223")
  slide(tab)
  tab.click("Bump 1b, Brick and Gold")

  // This is the middle of 1a.
  tap_at(tab, point(-17.7, 94.1))
  expect chosen(tab) == ["1a"]
}

test "both pearls show in a bowl that has come to rest beside a bump" {
  tab = open_pool("/?pool=7")
  tab.set_reduced_motion(true)
  slide(tab)
  tab.click("Lift the lids")
  tab.click("Lift them")
  for side in [-11.5, 11.5] {
    pearl = point(-168.3, -198.0) + heading(-1.0) * side
    for angle in [0.0, 1.6, 3.2, 4.8] { expect color_at(tab, pearl + heading(angle) * 5.0).b > 190 }
  }
}
