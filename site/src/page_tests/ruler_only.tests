// The notebook with "Ruler only".
import test_tabs { BrowserTab, css }
import /site/src/plane { point }
import /site/src/ruler { along }
import /site/src/sample_games { direct_slide, first_glide }
import ./player {
  advice, aim_at, brick_dot, choose_help, figures, kicks, open_on_phone, open_with_ruler, pull,
  saved_text, slide, tap_at,
}

with test_tabs

fn drag_back_two_gaps(tab: BrowserTab) {
  pull(tab, brick_dot(8), brick_dot(6))
  tab.pointer_up()
}

test "a bump is worked one reading at a time, and a reload keeps them" {
  set_time_limit(2m)
  tab = open_with_ruler(1)
  slide(tab)
  expect figures(tab) == "before 60 on 302°, after ?, before 0, after ?"
  expect kicks(tab) == ["A to measure B", "A to measure D"]
  expect tab.has_text(css(".lesson"), "weight × kick")

  drag_back_two_gaps(tab)
  expect advice(tab) == "Brick went 34 mm in 2 gaps: 17.0 mm a flash, on a course of 302°."
  expect figures(tab) == "before 60 on 302°, after ?, before 0, after 17.0 on 302°, kick 17"
  expect kicks(tab) == ["A to measure B", "A to measure D"]

  tap_at(tab, brick_dot(10))
  drag_back_two_gaps(tab)
  expect figures(tab) == "before 60 on 302°, after ?, before 0, after 17.2 on 302°, kick 17"

  tab.click("Ash after: ?. Measure it")
  for _ in 0..2 {
    expect figures(tab)
      == "before 60 on 302°, after 42.8 on 122°, kick 103, before 0, after 17.2 on 302°, kick 17"
    expect kicks(tab) == ["A 103 : 17 B", "A to measure D"]
    expect tab.count(css(".balance, .fit, .ways")) == 0 and not tab.screen().contains("times as")
    tab.reload()
  }
}

// Presses each speed in the close-up that's still to measure, by the keys.
fn measure_bump(tab: BrowserTab, speeds: [Str]) {
  for speed in speeds { tab.press_in("{speed}: ?. Measure it", "enter") }
}

test "pace marks work a direct hit, but none of the bumps with too few dots" {
  set_time_limit(2m)
  tab = open_with_ruler(2)
  aim_at(tab, :ember, :ash)
  slide(tab)
  measure_bump(tab, ["Ash after", "Ember after"])
  expect tab.is_focused("Ember after: 43.0 on 162°. Measure it")
  expect figures(tab)
    == "before 0, after 103.0 on 162°, kick 103, before 60 on 162°, after 43.0 on 162°, kick 17"
  expect kicks(tab)[0] == "A 103 : 17 E"

  tab.click("Bump 1g, Ash and Damson")
  measure_bump(tab, ["Ash before", "Ash after", "Damson after"])
  expect figures(tab)
    == "before 97.5 on 186°, after 74.0 on 108°, kick 109, before 0, after 37.0 on 227°, kick 37"
  expect kicks(tab)[6] == "A 109 : 37 D"

  for _ in 0..20 { tab.press("m") }
  expect kicks(tab).map(line => line.contains("too few dots"))[..7]
    == [false, true, true, false, true, true, false]
  tab.click(css(".row-link", text: "1b"))
  expect not figures(tab).contains("kick") and tab.count(css(".plate canvas")) == 0
  choose_help(tab, "Full help")
  tab.click("Give it up")
  expect kicks(tab)[6] == "A 110 : 37 D"
}

test "a trail between two bumps serves both" {
  set_time_limit(2m)
  tab = open_with_ruler(1)
  aim_at(tab, :damson, :ash)
  slide(tab)
  tab.click("Bump 1e, Brick and Ember")
  measure_bump(tab, ["Brick before", "Brick after", "Ember after"])
  expect figures(tab)
    == "before 34.0 on 339°, after 9.6 on 304°, kick 27, before 0, after 39.0 on 351°, kick 39"
  expect kicks(tab)[4] == "B 27 : 39 E"
  tab.click(css(".row-link", text: "1d"))
  expect tab.is_visible("Brick after: 34.0 on 339°. Measure it")
  tab.click(css(".row-link", text: "1g"))
  expect tab.is_visible("Ember before: 39.0 on 351°. Measure it")
  expect kicks(tab)[3].contains("to measure") and kicks(tab)[6].contains("to measure")
  choose_help(tab, "Full help")
  tab.click("Give it up")
  expect kicks(tab)[4] == "B 26 : 39 E"
}

test "a bowl that stops dead has its kick at once, and measuring changes nothing that's given" {
  set_time_limit(2m)
  tab = open_with_ruler(223)
  slide(tab)
  given = "before 60 on 344°, after 0, kick 60, before 0"
  expect figures(tab) == "{given}, after ?"

  glide = first_glide(223, direct_slide(223, :ash, :gold))
  gold = along(glide, glide.trail(:gold, 3)) else panic("Gold has no trail")
  saved = saved_text(tab)
  pull(tab, gold.from.place.mix(gold.to.place, 0.4), point(200.0, -50.0))
  tab.pointer_up()
  expect advice(tab).starts_with("The ruler reads ") and advice(tab).ends_with(" mm.")
  expect saved_text(tab) == saved

  for _ in 0..12 { tab.press("m") }
  expect kicks(tab) == ["A 60 : 60 G", "B too few dots G", "A 29 : 29 G"]
  expect figures(tab) == "{given}, after 60.0 on 344°, kick 60"
}

test "readings belong to their pool" {
  set_time_limit(2m)
  tab = open_with_ruler(2)
  aim_at(tab, :ember, :ash)
  slide(tab)
  measure_bump(tab, ["Ash after"])
  tab.click("Bump 1g, Ash and Damson")
  tab.click("Pool 1")
  slide(tab)
  expect figures(tab) == "before 60 on 302°, after ?, before 0, after ?"
  tab.click("Pool 2")
  expect figures(tab) == "before 0, after 103.0 on 162°, kick 103, before 60 on 162°, after ?"
  tab.click("Bump 1g, Ash and Damson")
  tab.click("Pool 1")
  expect kicks(tab) == ["A to measure B", "A to measure D"]
}

test "on a small phone, a finger works a bump, and its figures fit" {
  set_time_limit(2m)
  tab = open_on_phone("/?pool=2")
  tab.resize(320, 700)
  choose_help(tab, "Ruler only")
  aim_at(tab, :ember, :ash)
  slide(tab)
  for name in ["Ash", "Ember"] { tab.tap("{name} after: ?. Measure it") }
  expect kicks(tab)[0] == "A 103 : 17 E"
  expect not tab.overflows_horizontally(css("html"))
  expect not tab.overflows_horizontally(css(".plate"))
  boxes = tab.bounding_boxes(css(".reading b"))
  for at in 1..boxes.size {
    expect boxes[at - 1].x + boxes[at - 1].width + 2.0 < boxes[at].x
  }
}
