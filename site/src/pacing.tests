// Direct hits whose bowls turn again too soon to leave two dots.
import test_tabs { BrowserTab, css }
import ./player { advice, open_pool, slide }

with test_tabs

fn lines(tab: BrowserTab) -> List<Text> { tab.texts(css(".kicks")) }

fn ways(tab: BrowserTab) -> Text { tab.texts(css(".ways")).join("") }

test "a direct hit gives its clue, though the struck bowl turns again at once" {
  tab = open_pool("/?pool=223")
  expect advice(tab) == "Ash will hit Gold directly."
  slide(tab)
  expect lines(tab) == ["A 60 : 60 G", "B – G", "A 29 : 29 G"]
  expect tab.texts(css(".fit")) == ["not written", "too few dots", "not written"]
  expect ways(tab) == "1,420 ways to share the pearls still fit."
}
