// Steps and questions that the page tests share. Places are in the pool's millimeters.
import json
import test_tabs { BrowserTab, TestColor, css, open_blank_tab, wait }
import /site/src/bowls { Bowl }
import /site/src/glide { Glide }
import /site/src/logbook { Logbook }
import /site/src/plane { Point, point }
import /site/src/sample_games { tags_after }
import /site/src/sheet { Sheet }
import /site/src/tags { Tag }

// Pool 1 holds 0, 5, 4, 4, 3, 5 and 2 pearls. Brick is Ash's nearest neighbor, 193.2 away.
pub const ash_place = point(0.0, 330.0)
pub const brick_place = point(-164.4, 228.5)
pub const gold_place = point(-1.6, 15.7)

pub fn open_pool(address: Str = "/", browser: Str = "tab") -> BrowserTab {
  tab = open_blank_tab(browser: browser)
  tab.resize(1440, 900)
  tab.set_frame_rate(5)
  tab.visit(address)
  tab
}

pub fn open_on_phone(address: Str, width: Int = 390, height: Int = 844) -> BrowserTab {
  tab = open_blank_tab()
  tab.add_touch_screen()
  tab.resize(width, height)
  tab.set_frame_rate(5)
  tab.visit(address)
  tab
}

pub fn open_on(is_phone: Bool, address: Str) -> BrowserTab {
  if is_phone { open_on_phone(address) } else { open_pool(address) }
}

pub fn pool_and_total(tab: BrowserTab) -> List<Text> { tab.texts(css(".current, .total")) }

pub fn choose_help(tab: BrowserTab, title: Str) { tab.type("How much help", title) }

pub fn level(tab: BrowserTab) -> Text { tab.value("How much help") }

pub fn open_with_ruler(number: Int, browser: Str = "tab") -> BrowserTab {
  tab = open_pool("/?pool={number}", browser: browser)
  choose_help(tab, "Ruler only")
  tab
}

pub fn is_by_hand(tab: BrowserTab) -> Bool {
  tab.is_visible("This pool is played by hand, for its seal.")
}

// The table's kicks, and each speed and kick in the close-up.
pub fn kicks(tab: BrowserTab) -> List<Text> { tab.texts(css(".kicks")) }

pub fn figures(tab: BrowserTab) -> Text { tab.texts(css(".reading")).join(", ") }

pub fn chosen_bumps(tab: BrowserTab) -> List<Text> {
  tab.texts(css(".row-link[aria-current=true]"))
}

pub fn ways(tab: BrowserTab) -> Text { tab.texts(css(".ways")).join("") }

pub fn wait_for_halt() { wait(5s) }

pub fn slide(tab: BrowserTab) {
  tab.click("Slide")
  wait_for_halt()
}

// Aims one bowl straight at another, by going round its targets.
pub fn aim_at(tab: BrowserTab, bowl: Bowl, target: Bowl) {
  for _ in Bowl.all {
    tab.click("Aim {bowl.title}")
    if advice(tab) == "{bowl.title} will hit {target.title} directly." { return }
  }

  panic("{bowl.title} can't hit {target.title}")
}

pub fn advice(tab: BrowserTab) -> Text { tab.texts(css(".advice")).join("") }

pub const idle_advice = "Drag a bowl to slide it, or tap a trail to measure it."

// A place on the line of the opening slide, at some distance beyond where Brick starts.
pub fn past_brick(length: F64) -> Point { brick_place + point(-0.851, -0.5252) * length }

// After the opening slide, this is where Brick was at a flash.
pub fn brick_dot(flash: Int) -> Point { past_brick((F64(flash) - 1.62) * 17.143) }

pub fn on_screen(tab: BrowserTab, place: Point) -> Point {
  (place / 1100.0 + 0.5) * tab.bounding_box(css("#scene")).width
}

// The size of one CSS pixel.
pub fn pixel_on(tab: BrowserTab) -> F64 { 1100.0 / tab.bounding_box(css("#scene")).width }

pub fn tags_on(tab: BrowserTab, glide: Glide) -> List<Tag> { tags_after(glide, pixel_on(tab)) }

pub fn point_at(tab: BrowserTab, place: Point) {
  pixel = on_screen(tab, place)
  tab.point_at(css("#scene"), pixel.x, pixel.y)
}

// Presses at one place and moves to another, without letting go.
pub fn pull(tab: BrowserTab, from: Point, to: Point) {
  point_at(tab, from)
  tab.pointer_down()
  point_at(tab, to)
}

pub fn tap_at(tab: BrowserTab, place: Point) {
  point_at(tab, place)
  tab.pointer_down()
  tab.pointer_up()
}

pub fn touch(tab: BrowserTab, place: Point, finger: Int = 1) {
  pixel = on_screen(tab, place)
  tab.finger_down(css("#scene"), pixel.x, pixel.y, finger: finger)
}

pub fn drag_finger(tab: BrowserTab, place: Point, finger: Int = 1) {
  pixel = on_screen(tab, place)
  tab.finger_move(css("#scene"), pixel.x, pixel.y, finger: finger)
}

pub fn color_at(tab: BrowserTab, place: Point) -> TestColor {
  pixel = on_screen(tab, place)
  tab.color_at(css("#scene"), pixel.x, pixel.y)
}

// Whether the bowl's color is nearer than any other bowl's to what's painted there.
pub fn shows_color(tab: BrowserTab, bowl: Bowl, place: Point) -> Bool {
  color = color_at(tab, place)
  nearest = Bowl.all.min_by(other => difference(color, other.color))
  color.a > 200 and nearest == bowl and difference(color, bowl.color) < 130
}

pub fn difference(color: TestColor, hex: Str) -> Int {
  var total = 0
  for at, part in [color.r, color.g, color.b] {
    expected = hex[1 + 2 * at..3 + 2 * at].parse_digits(16) else panic("that isn't a color")
    total += (part - expected).abs()
  }

  total
}

// The middle of a lid has its letter, so this looks to one side.
pub fn shows_lid(tab: BrowserTab, bowl: Bowl, place: Point) -> Bool {
  shows_color(tab, bowl, place + point(21.0, -19.0))
}

// Writes a count for each bowl after Ash.
pub fn write_counts(tab: BrowserTab, counts: [Int]) {
  for at, count in counts { tab.click("{Bowl.all[at + 1].title}: {count}") }
}

pub fn lift_with(tab: BrowserTab, counts: [Int]) {
  write_counts(tab, counts)
  tab.click("Lift the lids")
}

// The page asks first if a count is blank, or they don't add up.
pub fn lift_anyway(tab: BrowserTab) {
  tab.click("Lift the lids")
  tab.click("Lift them")
}

const save_key = "covered-bowls"

pub fn saved_text(tab: BrowserTab) -> Text? { tab.stored(:local, save_key) }

// Pool 1's sheet, as it's saved.
pub fn saved_sheet(tab: BrowserTab) -> Sheet {
  json.decode<Logbook>(saved_text(tab) else panic("nothing is saved")).sheet_for(1)
}

pub fn reload_with(tab: BrowserTab, save: Str) {
  tab.store(:local, save_key, save)
  tab.reload()
}

pub fn all_stored(tab: BrowserTab) -> List<(Text, Text?)> {
  tab.stored_keys(:local).map(key => (key, tab.stored(:local, key)))
}

// Copies the notebook, which must leave the saves as they were.
pub fn copy_of(tab: BrowserTab) -> Text {
  saved = all_stored(tab)
  tab.set_clipboard("")
  tab.click("Copy the notebook")
  expect all_stored(tab) == saved
  tab.copied() else panic("nothing was copied")
}

pub fn has_toast(tab: BrowserTab, text: Str) -> Bool { tab.is_visible(css(".toast *", text: text)) }
