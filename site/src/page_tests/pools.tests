// Going from pool to pool, and opening a damaged save.
import test_tabs { css, role, wait }
import ./player {
  advice, ash_place, has_toast, lift_anyway, lift_with, open_pool, pool_and_total, reload_with,
  shows_lid, slide,
}

with test_tabs

test "each pool keeps its own slides and counts" {
  tab = open_pool()
  slide(tab)
  tab.click("Brick: 5")
  tab.click("Pool 2")
  expect pool_and_total(tab) == ["Pool 2", "18"] and tab.is_checked("Brick: ?")
  expect tab.count(css(".ratio")) == 0 and advice(tab).starts_with("Ash will hit")
  tab.back()
  expect pool_and_total(tab) == ["Pool 1", "23"] and tab.is_checked("Brick: 5")
  expect tab.count(css(".ratio")) == 2 and tab.is_disabled("Slide")
}

test "leaving in the middle of a slide doesn't carry it into the next pool" {
  tab = open_pool()
  tab.click("Slide")
  wait(1s)
  tab.click("Pool 2")
  expect shows_lid(tab, :ash, ash_place) and tab.is_enabled("Slide")
}

test "stars add up over pools, and Next pool skips one that's finished" {
  set_time_limit(2m)
  tab = open_pool("/?pool=2")
  lift_with(tab, [1, 5, 2, 5, 2, 3])
  tab.click("Pool 1")
  lift_with(tab, [5, 4, 4, 3, 5, 2])
  expect tab.is_visible(role(:img, "6 stars won"))
  tab.click("Next pool")
  expect pool_and_total(tab) == ["Pool 3", "13"] and shows_lid(tab, :ash, ash_place)
}

test "a plain or a broken address resumes the pool that was last played" {
  set_time_limit(2m)
  tab = open_pool("/?pool=3")
  tab.click("Gold: 2")
  for address in ["/", "/?pool=0", "/?pool=pearl", "/?pool=99999999999999999999"] {
    tab.visit(address)
    expect pool_and_total(tab) == ["Pool 3", "13"]
  }
}

test "the link that's copied names the pool" {
  tab = open_pool("/?pool=3&from=friend#top")
  tab.click("Copy a link to this pool")
  link = tab.copied() else panic("nothing was copied")
  expect link.starts_with("http") and link.ends_with("/?pool=3")
}

test "the pools end at 999999, and Next pool goes round from there to the first" {
  set_time_limit(2m)
  tab = open_pool("/?pool=999999")
  expect pool_and_total(tab) == ["Pool 999999", "17"]
  expect tab.count(css("nav a")) == 1 and tab.is_visible(role(:link, "Pool 999998"))
  tab.click("Copy a link to this pool")
  expect has_toast(tab, "Copied a link to pool 999999.")
  lift_anyway(tab)
  tab.click("Next pool")
  expect pool_and_total(tab) == ["Pool 1", "23"]
  expect tab.count(css("nav a")) == 1 and tab.is_visible(role(:link, "Pool 2"))
  tab.visit("/?pool=1000000")
  expect pool_and_total(tab) == ["Pool 999999", "17"]
}

const notice = "Some saved progress couldn't be read, so those pools start afresh."

test "a save that can't be read at all gives a fresh game, and the player is told" {
  tab = open_pool()
  reload_with(tab, `{"sheets":{"1":{"slides":[],"counts":[0],"is_lifted":true}}}`)
  expect tab.is_enabled("Slide") and tab.is_visible(notice)
}

test "one damaged sheet costs just its own pool, and the player is told" {
  solved = `{"slides":[],"counts":[0,5,4,4,3,5,2],"is_lifted":true}`
  damaged = `{"slides":[],"counts":[0,1],"is_lifted":false}`
  save = `{"sheets":[[1,SOLVED],[2,DAMAGED]],"latest":2}`
    .replace("SOLVED", solved)
    .replace("DAMAGED", damaged)
  tab = open_pool()
  reload_with(tab, save)
  expect tab.is_visible(role(:img, "3 stars won"))
  expect pool_and_total(tab) == ["Pool 2", "18"] and tab.is_checked("Brick: ?")
  expect tab.is_visible(notice)

  // The next save mends it, and the damaged text is kept aside.
  tab.click("Gold: 3")
  tab.reload()
  expect tab.is_visible(role(:img, "3 stars won")) and tab.is_checked("Gold: 3")
  expect not tab.is_visible(notice)
  expect tab.stored_keys(:local).any(key => tab.stored(:local, key) == save)
}
