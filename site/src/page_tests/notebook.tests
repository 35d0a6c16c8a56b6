// The notebook's table and close-up.
import test_tabs { BrowserTab, css, wait }
import /site/src/bowls { Bowl }
import /site/src/paint/kicks { kick_color }
import /site/src/plane { point }
import ./player {
  advice, aim_at, ash_place, choose_help, chosen_bumps, copy_of, difference, figures, open_pool,
  open_with_ruler, past_brick, shows_color, shows_lid, slide, tap_at, ways,
}

with test_tabs

// After the opening slide, Gold is slid into Ember, which goes on into Brick.
fn after_two_slides() -> BrowserTab {
  tab = open_pool()
  slide(tab)
  tab.click("Aim Gold")
  slide(tab)
  tab
}

test "a slide is written up once it has halted" {
  tab = open_pool()
  expect ways(tab) == "5,796 ways to share the pearls still fit."
  tab.click("Slide")
  wait(2s)
  expect tab.count(css(".ratio")) == 0 and ways(tab).starts_with("5,796")
  wait(3s)

  // The first kicks are 2 * 60 * 6 / 7 and 2 * 60 / 7. That leaves 14 pearls for four bowls.
  expect tab.texts(css(".ratio")) == ["103 : 17", "53 : 11"]
  expect ways(tab) == "206 ways to share the pearls still fit."
}

test "each bump says whether the written counts fit it" {
  tab = open_pool()
  slide(tab)
  expect tab.texts(css(".fit")) == ["not written", "not written"]
  tab.click("Brick: 5")
  tab.click("Damson: 5")
  expect tab.texts(css(".fit")) == ["balance", "don't fit"]
}

test "choosing an earlier bump brings back its slide's trails" {
  tab = after_two_slides()
  old_dot = past_brick(8.38 * 17.143)
  expect chosen_bumps(tab) == ["2a"] and not shows_color(tab, :brick, old_dot)
  tab.click("Bump 1b, Ash and Damson")
  expect chosen_bumps(tab) == ["1b"] and shows_color(tab, :brick, old_dot)
  expect tab.attribute("Show slide 1", "aria-pressed") == "true"
  tab.click("Show slide 2")
  expect chosen_bumps(tab) == ["2a"] and not shows_color(tab, :brick, old_dot)
}

test "a tap on a bump's tag chooses it" {
  tab = open_pool()
  slide(tab)
  tab.click("Bump 1b, Ash and Damson")
  tap_at(tab, past_brick(-48.0) + point(0.525, -0.851) * 50.0)
  expect chosen_bumps(tab) == ["1a"]
}

test "a replay starts from where the bowls were, and uses no slide" {
  tab = after_two_slides()
  tab.click("Show slide 1")
  tab.click("Replay")
  expect shows_lid(tab, :ash, ash_place) and tab.count(css(".ratio")) == 4
  wait(5s)
  expect not shows_lid(tab, :ash, ash_place) and tab.is_disabled("Show slide 3")
}

test "the close-up has each bowl's speeds, and a speed lays the ruler on its dots" {
  tab = open_pool()
  slide(tab)
  expect tab.texts(css(".readings b")) == ["60", "43", "103", "0", "17", "17"]
  expect tab.is_visible("Ash was kicked harder, so Brick weighs about 6.1 times as much.")
  tab.click("Ash before: 60. Measure it")
  expect advice(tab) == "Ash went 60 mm in 1 gap: 60.0 mm a flash, on a course of 302°."
  tab.click("Brick after: 17. Measure it")
  expect advice(tab) == "Brick went 326 mm in 19 gaps: 17.2 mm a flash, on a course of 302°."
}

fn bar_length(tab: BrowserTab, side: Int) -> F64 {
  tab.bounding_boxes(css(".bar:nth-of-type({2 * side}) span")).sum(block => block.width)
}

test "the two bars are equally long for the right count, and it goes on the sheet" {
  tab = open_pool()
  slide(tab)
  expect tab.texts(css(".product b")) == ["103", "?"]
  tab.type("Try a count for Brick", "2")
  expect tab.texts(css(".product b")) == ["103", "51"] and tab.is_checked("Brick: 2")
  expect (bar_length(tab, 2) / bar_length(tab, 1)).is_near(0.495, 0.01)
  tab.click("Brick: 5")
  expect tab.texts(css(".product b")) == ["103", "102"]
    and tab.value("Try a count for Brick") == "5"
  expect (bar_length(tab, 2) / bar_length(tab, 1)).is_near(0.99, 0.01)
  tab.type("Try a count for Brick", "?")
  expect tab.is_checked("Brick: ?")
}

test "less help takes away first the sums and then the readings, and is remembered" {
  tab = open_pool()
  slide(tab)
  expect tab.count(css(".balance")) == 1 and tab.count(css(".fit")) == 2
  choose_help(tab, "Readings only")
  expect tab.count(css(".balance")) == 0 and tab.count(css(".fit")) == 0
  expect tab.texts(css(".ratio")) == ["103 : 17", "53 : 11"] and ways(tab).starts_with("206")
  choose_help(tab, "Ruler only")
  tab.reload()
  expect tab.texts(css(".ratio")) == ["to measure", "to measure"] and ways(tab) == ""
  expect tab.texts(css(".readings b")) == ["60", "?", "0", "?"]
  tab.click("Brick after: ?. Measure it")
  expect advice(tab) == "Brick went 326 mm in 19 gaps: 17.2 mm a flash, on a course of 302°."
}

// Whether a kick's arrow in the close-up passes `along` units from the middle of its bowl's half.
// The arrows of the opening bump lie along the slide, 10 units to one side or the other.
fn has_kick_at(tab: BrowserTab, bowl: Bowl, along: F64) -> Bool {
  box = tab.bounding_box(css(".plate canvas"))
  center = point(if bowl == :ash { -85.0 } else { 85.0 }, 0.0) + point(0.851, 0.525) * along
  [-10.0, 10.0].any(aside => {
    pixel = (center + point(-0.525, 0.851) * aside) * (box.width / 340.0)
      + point(box.width, box.height) / 2.0
    color = tab.color_at(css(".plate canvas"), pixel.x, pixel.y)
    color.a > 200 and difference(color, kick_color(bowl)) < 20
  })
}

test "with the ruler only, a bowl has no arrows until it's worked" {
  tab = open_with_ruler(1)
  slide(tab)
  expect tab.count(css(".plate canvas")) == 0
  tab.click("Brick after: ?. Measure it")

  // Brick's kick fills the picture's height, since nothing is known of Ash's to scale it by.
  expect [-60.0, 0.0, 60.0].all(along => has_kick_at(tab, :brick, along))
  expect not has_kick_at(tab, :ash, 0.0)
  tab.click("Ash after: ?. Measure it")
  expect has_kick_at(tab, :ash, 0.0) and not has_kick_at(tab, :brick, 60.0)
}

test "the close-up draws both kicks to one scale" {
  tab = open_pool()
  slide(tab)

  // Ash's kick fills the 76 units of height, so it's 145 long, and Brick's is a sixth of that.
  expect [-68.0, 0.0, 68.0, 80.0].map(along => has_kick_at(tab, :ash, along))
    == [true, true, true, false]
  expect [-18.0, -8.0, 8.0, 18.0].map(along => has_kick_at(tab, :brick, along))
    == [false, true, true, false]
}

test "Ash's kick is far from the white of its other arrows, and the rest keep their bowls' colors" {
  tab = open_pool()
  slide(tab)
  box = tab.bounding_box(css(".plate canvas"))
  column = List.filled_by(100, y => tab.color_at(css(".plate canvas"), box.width / 4.0, F64(y)))
  expect column.any(color => color.a == 255 and difference(color, "#ffffff") > 250)
  expect Bowl.all[1..].all(bowl => kick_color(bowl) == bowl.color)
}

fn lesson(tab: BrowserTab) -> Text { tab.texts(css(".lesson")).join("") }

fn choose_bump(tab: BrowserTab, label: Str) { tab.click(css(".row-link", text: label)) }

test "the close-up opens on the first clue, and it and the copy agree where there are too few dots" {
  set_time_limit(2m)
  tab = open_pool("/?pool=2")
  aim_at(tab, :ember, :ash)
  tab.click("Turn left")
  slide(tab)
  expect chosen_bumps(tab) == ["1c"] and tab.texts(css(".ratio"))[..3] == ["–", "–", "205 : 68"]
  expect tab.texts(css(".reading:not(.before, .after) b")) == ["205", "68"]
  expect tab.count(css(".plate canvas")) == 1

  choose_bump(tab, "1a")
  expect tab.count(css(".plate canvas")) == 0
  expect lesson(tab) == "A bowl left too few dots here to measure its kick."
  expect figures(tab) == "before 0, after –, before 60, after –"
  rows = copy_of(tab).replace("\t", "|").lines().map(line => "{line}")
  expect rows.has("1a|Ember|60|161||||") and rows.has("1b|Ember|||6|183||")

  choose_help(tab, "Ruler only")
  expect figures(tab) == "before 0, after –, before 60 on 161°, after –"
  choose_bump(tab, "1b")
  expect tab.texts(css(".readings", showing: "E")) == ["E before – after ?"]
}

// Makes a pool's opening slide, and gives the table's kicks for the bump that it then chooses.
fn opening_kicks(tab: BrowserTab, number: Int, label: Str) -> Text {
  tab.visit("/?pool={number}")
  slide(tab)
  choose_bump(tab, label)
  chosen_kicks(tab)
}

fn chosen_kicks(tab: BrowserTab) -> Text {
  tab.texts(css("tr:has([aria-current=true]) .ratio")).join("")
}

test "the close-up gives a ratio from a kick of 5 up, and only with Full help" {
  set_time_limit(2m)
  tab = open_pool()
  expect opening_kicks(tab, 35, "1b") == "4 : 11"
  expect lesson(tab) == "This was too faint a touch to say much."
  expect opening_kicks(tab, 118, "1d") == "5 : 19"
  expect lesson(tab) == "Fern was kicked harder, so Ember weighs about 3.8 times as much."
  choose_help(tab, "Readings only")
  expect chosen_kicks(tab) == "5 : 19"
  expect tab.texts(css(".reading:not(.before, .after) b")) == ["5", "19"]
  expect lesson(tab) == "(1 + pearls) × kick is the same for both bowls."
  choose_help(tab, "Full help")
  expect opening_kicks(tab, 23, "1e") == "20 : 27"
  expect lesson(tab) == "Damson was kicked harder, so Brick weighs about 1.4 times as much."
}
