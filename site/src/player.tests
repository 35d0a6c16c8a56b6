// Steps and questions that the page tests share. Places are in the pool's millimeters.
import test_tabs { BrowserTab, TestColor, css }
import ./bowls { Bowl }
import ./plane { Point, point }

fn on_screen(tab: BrowserTab, place: Point) -> Point {
  (place / 1100.0 + 0.5) * tab.bounding_box(css("#scene")).width
}

pub fn color_at(tab: BrowserTab, place: Point) -> TestColor {
  pixel = on_screen(tab, place)
  tab.color_at(css("#scene"), pixel.x, pixel.y)
}

// Whether the bowl's color is nearer than any other bowl's to what's painted there.
pub fn shows_color(tab: BrowserTab, bowl: Bowl, place: Point) -> Bool {
  color = color_at(tab, place)
  nearest = Bowl.all.min_by(other => difference(color, other.color))
  color.a > 200 and nearest == bowl and difference(color, bowl.color) < 130
}

fn difference(color: TestColor, hex: Str) -> Int {
  var total = 0
  for at, part in [color.r, color.g, color.b] {
    expected = hex[1 + 2 * at..3 + 2 * at].parse_digits(16) else panic("that isn't a color")
    total += (part - expected).abs()
  }

  total
}

// The middle of a lid has its letter, so this looks to one side.
pub fn shows_lid(tab: BrowserTab, bowl: Bowl, place: Point) -> Bool {
  shows_color(tab, bowl, place + point(21.0, -19.0))
}
