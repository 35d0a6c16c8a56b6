// Pools that are played by hand. Pool 7 opens with Ash at Fern, which holds 2 pearls.
import test_tabs { BrowserTab, css, role }
import ./player {
  advice, choose_help, figures, is_by_hand, kicks, level, lift_with, open_on_phone, open_pool,
  open_with_ruler, saved_text, slide, write_counts,
}

with test_tabs

const question = "Give up this pool's seal?"
const unmeasured = "A to measure F"
const worked = "A 90 : 30 F"

fn begun_by_hand(browser: Str = "tab") -> BrowserTab {
  tab = open_with_ruler(7, browser: browser)
  slide(tab)
  tab
}

fn is_held(tab: BrowserTab) -> Bool {
  is_by_hand(tab) and level(tab) == "ruler" and tab.count(css(".balance, .fit, .ways")) == 0
}

fn solve(tab: BrowserTab) {
  lift_with(tab, [5, 2, 6, 6, 2, 1])
  expect tab.is_visible(role(:img, "3 of 3 stars"))
}

// The seal beside the stars, and the top bar's count.
fn seals(tab: BrowserTab) -> List<Text> { tab.texts(css(".seal")) + tab.texts(css(".seals")) }

test "a pool stays by hand whatever is chosen elsewhere, and a right answer earns the seal" {
  set_time_limit(2m)
  tab = begun_by_hand()
  other = open_pool("/?pool=8")
  choose_help(other, "Full help")
  expect is_held(tab) and level(other) == "balance" and not is_by_hand(other)
  tab.reload()
  expect is_held(tab)

  saved = saved_text(tab)
  choose_help(tab, "Readings only")
  expect tab.is_visible(question) and kicks(tab)[0] == unmeasured
  tab.click("Keep the seal")
  expect is_held(tab) and level(other) == "balance" and saved_text(tab) == saved

  solve(tab)
  expect seals(tab) == ["By hand", "1"] and other.is_visible(role(:img, "1 seal won"))
  tab.click("Fern after: ?. Measure it")
  expect advice(tab).ends_with(": 30.0 mm a flash, on a course of 310°.")
  expect level(tab) == "ruler" and figures(tab).ends_with("before 0, after ?")
  choose_help(tab, "Full help")
  expect not tab.is_visible(question) and kicks(tab)[0] == worked
  tab.reload()
  expect level(tab) == "balance" and seals(tab) == ["By hand", "1"]
}

test "after the lids are lifted, Ruler only lasts until the pool is left or reloaded" {
  set_time_limit(2m)
  tab = begun_by_hand()
  choose_help(open_pool("/?pool=8"), "Full help")
  solve(tab)
  expect level(tab) == "ruler" and kicks(tab)[0] == unmeasured
  if each(true, false) {
    tab.reload()
  } else {
    tab.click("Pool 8")
    tab.click("Pool 7")
  }

  expect level(tab) == "balance" and kicks(tab)[0] == worked and seals(tab) == ["By hand", "1"]
}

test "only a first slide makes a pool by hand, so an answer with none earns no seal" {
  set_time_limit(2m)
  tab = open_with_ruler(1)
  lift_with(tab, [5, 4, 4, 3, 5, 2])
  expect tab.is_visible("Solved in 0 slides!") and tab.is_visible(role(:img, "3 of 3 stars"))
  expect seals(tab) == []

  tab.visit("/?pool=7")
  choose_help(tab, "Full help")
  write_counts(tab, [5, 2, 6, 6, 2, 1])
  choose_help(tab, "Ruler only")
  slide(tab)
  expect is_held(tab)
  tab.click("Lift the lids")
  expect tab.is_visible(role(:img, "6 stars won")) and tab.is_visible(role(:img, "1 seal won"))
}

test "two tabs share their readings, and more help in either gives up the seal for good" {
  set_time_limit(2m)
  (first, second) = (begun_by_hand(), open_pool("/?pool=7"))
  first.click("Fern after: ?. Measure it")
  second.click("Ash after: ?. Measure it")
  expect [first, second].all(tab => is_held(tab) and kicks(tab)[0] == worked)
  choose_help(first, "Full help")
  first.click("Give it up")
  expect [first, second].all(tab => level(tab) == "balance")
  choose_help(second, "Ruler only")
  second.click("Aim Gold")
  slide(second)
  expect [first, second].all(tab => not is_by_hand(tab) and kicks(tab).has(worked))
  solve(first)
  expect seals(first) == [] and seals(second) == []
}

test "a wrong answer by hand earns neither stars nor the seal" {
  set_time_limit(2m)
  tab = begun_by_hand()
  lift_with(tab, [2, 5, 6, 6, 2, 1])
  expect tab.is_visible(role(:img, "0 of 3 stars")) and seals(tab) == [] and not is_by_hand(tab)
}

test "a pool that's begun with more help keeps its readings, but isn't by hand" {
  set_time_limit(2m)
  tab = open_pool("/?pool=7")
  slide(tab)
  tab.click("Fern after: 30. Measure it")
  choose_help(tab, "Ruler only")
  expect figures(tab) == "before 60 on 310°, after ?, before 0, after 30.0 on 310°, kick 30"
  expect not is_by_hand(tab)
  choose_help(tab, "Full help")
  expect not tab.is_visible(question) and level(tab) == "balance"
  solve(tab)
  expect seals(tab) == []
}

test "going to and from a pool that's played by hand never shows it with more help" {
  set_time_limit(2m)
  tab = begun_by_hand()
  tab.click("Pool 8")
  choose_help(tab, "Full help")
  slide(tab)
  always(() => not tab.is_visible("Pool 6") or is_held(tab), () => tab.click("Pool 7"))
  expect is_held(tab) and kicks(tab)[0] == unmeasured
  tab.click("Pool 8")
  expect level(tab) == "balance" and tab.count(css(".ways")) == 1
}

test "leaving the pool while the question is open gives up no seal" {
  set_time_limit(2m)
  tab = begun_by_hand()
  tab.click("Pool 8")
  slide(tab)
  choose_help(tab, "Full help")
  expect tab.is_visible(question)
  tab.back()
  expect not tab.is_visible(question) and tab.is_visible("Pool 6") and is_held(tab)
  tab.forward()
  expect is_held(tab)
}

test "a seal that's won in another tab while the question is open stays" {
  set_time_limit(2m)
  (first, second) = (begun_by_hand(), open_pool("/?pool=7"))
  choose_help(first, "Full help")
  solve(second)
  first.click("Give it up")
  expect level(first) == "balance" and seals(first) == ["By hand", "1"]
}

test "more help waits until giving up the seal has been saved" {
  set_time_limit(2m)
  tab = begun_by_hand()
  tab.set_storage_full(true)
  choose_help(tab, "Full help")
  tab.click("Give it up")
  expect level(tab) == "ruler" and kicks(tab)[0] == unmeasured
  tab.set_storage_full(false)
  choose_help(tab, "Full help")
  tab.click("Give it up")
  expect kicks(tab)[0] == worked
  tab.reload()
  expect not is_by_hand(tab)
}

test "the keys can ask for more help, and back out" {
  set_time_limit(2m)
  tab = begun_by_hand()
  tab.press_in("How much help", "up")
  expect tab.is_visible(question)
  tab.press("escape")
  expect is_held(tab) and tab.is_focused("How much help")
}

test "the seal and its count fit a small phone" {
  set_time_limit(2m)
  tab = open_on_phone("/?pool=7")
  tab.resize(320, 700)
  choose_help(tab, "Ruler only")
  slide(tab)
  solve(tab)
  expect seals(tab) == ["By hand", "1"] and not tab.overflows_horizontally(css("html"))
}

test "How to play explains courses and the seal" {
  tab = open_pool()
  tab.click("How to play")
  expect tab.is_visible("course") and tab.is_visible("seal")
}

test "random play by hand never panics" {
  set_time_limit(2m)
  tab = begun_by_hand()
  tab.set_reduced_motion(true)
  for _ in 0..6 { tab.press("m") }
  tab.run_random_steps(60)
}
