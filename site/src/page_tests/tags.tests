// The bumps' tags, as they're painted.
import test_tabs { BrowserTab, wait }
import /site/src/plane { point }
import /site/src/sample_games { direct_slide, first_glide }
import /site/src/tags { Tag }
import ./player {
  chosen_bumps, color_at, difference, kicks, open_on, open_pool, slide, tags_on, tap_at, touch,
  ways,
}

with test_tabs

test "a tap on a tag opens its bump, though a later bump was in the same place" {
  tab = open_pool("/?pool=223")
  slide(tab)
  tab.click("Bump 1b, Brick and Gold")

  // This is the middle of 1a.
  tap_at(tab, point(-17.7, 94.1))
  expect chosen_bumps(tab) == ["1a"]
}

// The chosen tag is the color of lamplight, at both ends.
fn is_lit(tab: BrowserTab, tag: Tag) -> Bool {
  [-0.4, 0.4].all(share => {
    difference(color_at(tab, tag.center + point(share * tag.size.x, 0.0)), "#ffe9b0") < 10
  })
}

test "every tag shows whole, and a tap on it opens its own bump, on a desk or a phone" {
  set_time_limit(2m)
  is_phone = each(false, true)
  tab = open_on(is_phone, "/?pool=223")
  slide(tab)
  tags = tags_on(tab, first_glide(223, direct_slide(223, :ash, :gold)))
  expect tags.map(tag => tag.label) == ["1a", "1b", "1c"] and tags[2].has_moved
  for tag in tags.reversed() {
    if is_phone {
      touch(tab, tag.center)
      tab.finger_up()
    } else {
      tap_at(tab, tag.center)
    }

    expect chosen_bumps(tab) == [tag.label]
    expect tags.filter(it => is_lit(tab, it)) == [tag]
  }
}

test "a tag that has moved is joined to its bump, and is laid out afresh for a new screen" {
  set_time_limit(2m)
  tab = open_pool("/?pool=7")
  slide(tab)
  expect kicks(tab)[0] == "A 90 : 30 F"
  expect ways(tab) == "826 ways to share the pearls still fit."
  tab.click("Bump 1b, Ember and Fern")
  for (width, height) in [(1440, 900), (390, 844)] {
    tab.resize(width, height)
    wait(1s)
    tags = tags_on(tab, first_glide(7, direct_slide(7, :ash, :fern)))
    tag = tags.first_where(it => it.label == "1b") else panic("1b was left off")
    expect tags.size == 4 and tag.has_moved and is_lit(tab, tag)
  }

  tab.click("Bump 1a, Ash and Fern")
  for tag in tags_on(tab, first_glide(7, direct_slide(7, :ash, :fern))).filter(it => it.has_moved) {
    halfway = tag.nearest_to(tag.contact).mix(tag.contact, 0.5)
    expect color_at(tab, halfway).a > 100 and color_at(tab, halfway).r > 100
  }
}
