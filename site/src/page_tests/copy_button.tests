// Copying the notebook.
import test_tabs { BrowserTab, css, role, wait }
import /site/src/copier { Copier }
import /site/src/plane { point }
import ./player {
  advice, aim_at, all_stored, ash_place, choose_help, copy_of, figures, has_toast, is_by_hand,
  lift_anyway, open_on_phone, open_pool, open_with_ruler, pull, slide, wait_for_halt,
}

with test_tabs

const button = "Copy the notebook"
const headings = "Bump|Bowl|Speed before|Course before|Speed after|Course after|Kick|Count"

const first_slide: List<Text> = [
  "1a|Ash|60|302|43|122|103|0",
  "1a|Brick|0||17|302|17|5",
  "1b|Ash|43|19|36|104|53|0",
  "1b|Damson|0||11|337|11|",
]

// A bar stands for a tab.
fn text_of(title: Str, lines: [Text]) -> Text {
  "{title}\n{headings}\n{lines.join("\n")}\n".replace("|", "\t")
}

fn pool_one(lines: [Text]) -> Text { text_of("Pool 1: 23 pearls in all", lines) }

fn opening_text() -> Text {
  pool_one(first_slide + ["206 ways to share the pearls still fit."])
}

test "the button waits for a bump that has been watched, and copying changes nothing" {
  tab = open_pool()
  expect tab.is_disabled(button)
  tab.click("Slide")
  wait(3s)
  expect tab.is_disabled(button)
  wait_for_halt()
  tab.click("Brick: 5")
  tab.click("Bump 1b, Ash and Damson")
  tab.press("m")
  shown = tab.texts(css("main"))
  expect copy_of(tab) == opening_text()
  expect has_toast(tab, "Copied 2 bumps.") and tab.texts(css("main")) == shown
}

test "one bump is enough to copy, but a slide with none isn't" {
  tab = open_pool()
  tab.type("Speed", "40")
  pull(tab, ash_place, ash_place + point(-200.0, 18.0))
  tab.pointer_up()
  wait_for_halt()
  expect tab.is_visible("No bowls met while the lamp was flashing.") and tab.is_disabled(button)
  tab.visit("/?pool=4")
  slide(tab)
  expect copy_of(tab).lines().size == 5 and has_toast(tab, "Copied 1 bump.")
}

test "the copy has every watched slide, oldest first, whichever is shown" {
  set_time_limit(2m)
  tab = open_pool()
  slide(tab)
  tab.click("Brick: 5")
  aim_at(tab, :ash, :cobalt)
  tab.click("Slide")
  wait(3s)
  expect copy_of(tab) == opening_text()
  wait_for_halt()

  both = pool_one(
    first_slide + [
      "2a|Ash|60|284|40|104|100|0",
      "2a|Cobalt|0||20|284|20|",
      "36 ways to share the pearls still fit.",
    ]
  )

  tab.click("Show slide 1")
  expect copy_of(tab) == both and has_toast(tab, "Copied 3 bumps.")
  tab.click("Replay")
  wait(1s)
  expect copy_of(tab) == both and tab.is_disabled("Show slide 2")
  tab.reload()
  expect copy_of(tab) == both
  choose_help(tab, "Readings only")
  expect copy_of(tab) == both
}

test "a slide that's being watched stays out of the copy, though another tab makes the next" {
  set_time_limit(2m)
  (tab, other) = (open_pool(), open_pool())
  slide(tab)
  tab.click("Brick: 5")
  for key in ["a", "s"] { tab.press(key) }
  for key in ["b", "s"] { other.press(key) }
  expect tab.is_disabled("Replay") and copy_of(tab) == opening_text()
  wait_for_halt()
  expect copy_of(tab) == copy_of(other) and copy_of(tab).contains("\n3a\t")
}

test "with the lids off, the copy still has the counts that were written" {
  tab = open_pool("/?pool=223")
  slide(tab)
  tab.click("Gold: 3")
  lift_anyway(tab)
  expect copy_of(tab) == text_of("Pool 223: 14 pearls in all", [
    "1a|Ash|60|344|0||60|0",
    "1a|Gold|0||60|344|60|3",
    "1b|Brick|0||30|341||",
    "1b|Gold|||30|156||3",
    "1c|Ash|0||29|172|29|0",
    "1c|Gold|30|156|8|82|29|3",
    "1,420 ways to share the pearls still fit.",
  ])
}

test "a pool that's played by hand copies only what's measured, whatever is chosen elsewhere" {
  set_time_limit(2m)
  tab = open_with_ruler(1)
  slide(tab)
  choose_help(open_pool("/?pool=8"), "Full help")
  unmeasured: List<Text> = ["1b|Ash||||||0", "1b|Damson|0|||||"]
  expect copy_of(tab) == pool_one(["1a|Ash|60|302||||0", "1a|Brick|0|||||"] + unmeasured)
  tab.click("Brick after: ?. Measure it")
  expect copy_of(tab) == pool_one(["1a|Ash|60|302||||0", "1a|Brick|0||17.2|302|17|"] + unmeasured)
  expect is_by_hand(tab)

  choose_help(tab, "Full help")
  tab.click("Give it up")
  tab.click("Brick: 5")
  expect copy_of(tab) == opening_text()
}

test "the keys reach the button, and stay on it" {
  tab = open_pool()
  slide(tab)
  tab.click("Brick: 5")
  tab.focus("How much help")
  tab.press("shift+tab")
  tab.press(each("enter", "space"))
  expect tab.copied() == opening_text() and tab.is_focused(button)
}

test "on a small phone, the button shares the heading's line, and a finger copies" {
  tab = open_on_phone("/")
  tab.resize(320, 700)
  slide(tab)
  tab.tap("Brick: 5")
  tab.tap(button)
  expect tab.copied() == opening_text() and not tab.overflows_horizontally(css("html"))
  (box, level) = (tab.bounding_box(button), tab.bounding_box("How much help"))
  expect min(box.width, box.height) >= 32.0 and box.x + box.width < level.x
  expect (box.y + box.height / 2.0).is_near(level.y + level.height / 2.0, 1.0)
}

type RefusingCopier {}

RefusingCopier is Copier {
  fn write(self, _text: Str) -> Copier.write { :refused }
}

const field = "The notebook as text"

fn is_on_screen(tab: BrowserTab, target: Str, width: Int, height: Int) -> Bool {
  box = tab.bounding_box(target)
  min(box.x, box.y) >= 0.0 and box.x + box.width <= F64(width) and box.y + box.height <= F64(height)
}

test "if a phone refuses the clipboard, a dialog has the text" with Copier = RefusingCopier {} {
  tab = open_on_phone("/")
  slide(tab)
  tab.tap("Brick: 5")
  saved = all_stored(tab)
  for is_by_key in [false, true] {
    tab.tap(button)
    expect tab.value(field) == opening_text() and tab.is_focused(field)
    expect tab.count(css(".toast")) == 0 and is_on_screen(tab, role(:dialog), 390, 844)
    if is_by_key { tab.press("escape") } else { tab.tap("Close") }
    expect not tab.is_visible(field) and tab.is_focused(button) and all_stored(tab) == saved
  }
}

test "the dialog fits a small phone, either way up, after all seven slides"
    with Copier = RefusingCopier {} {
  set_time_limit(2m)
  tab = open_on_phone("/")
  tab.set_reduced_motion(true)
  for bowl in ["a", "b", "c", "d", "e", "f", "g"] {
    for key in [bowl, "s"] { tab.press(key) }
  }

  bumps = tab.count(css(".kicks"))
  tab.tap(button)
  expect bumps > 14 and tab.value(field).lines().size == 3 + 2 * bumps
  for (width, height) in [(320, 568), (568, 320)] {
    tab.resize(width, height)
    expect [role(:dialog), field, "Close"].all(it => is_on_screen(tab, it, width, height))
  }
}

test "How to play tells of the button" {
  tab = open_pool()
  tab.click("How to play")
  expect tab.has_text(css("dialog"), button)
}

test "half a tenth rounds up on the ruler, in the close-up and in the copy, and after a reload" {
  set_time_limit(2m)
  tab = open_with_ruler(27)
  aim_at(tab, :ash, :cobalt)
  slide(tab)
  tab.click("Cobalt after: ?. Measure it")
  expect advice(tab) == "Cobalt went 343 mm in 20 gaps: 17.2 mm a flash, on a course of 330°."
  for _ in 0..2 {
    expect figures(tab).ends_with("after 17.2 on 330°, kick 17")
    expect copy_of(tab).replace("\t", "|").lines().has("1a|Cobalt|0||17.2|330|17|")
    tab.reload()
  }
}
