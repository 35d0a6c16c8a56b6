// Pace marks, for direct hits whose bowls turn again too soon to leave two dots.
import test_tabs { BrowserTab, css, wait }
import /site/src/aim { bearing_between }
import /site/src/bowls { Bowl, deal }
import /site/src/glide { Glide, halt_time }
import /site/src/pace { Pace, paces_of }
import /site/src/plane { Point, bowl_radius, distance, pool_radius }
import /site/src/sample_games { direct_slide, first_glide, opening }
import /site/src/slide as sliding { Slide }
import ./player {
  advice, aim_at, choose_help, color_at, difference, kicks, lift_anyway, open_on, open_pool, pull,
  slide, tap_at, wait_for_halt, ways,
}

with test_tabs

test "a direct hit gives its clue, though the struck bowl turns again at once" {
  tab = open_pool("/?pool=223")
  expect advice(tab) == "Ash will hit Gold directly."
  slide(tab)
  expect kicks(tab) == ["A 60 : 60 G", "B – G", "A 29 : 29 G"]
  expect tab.texts(css(".fit")) == ["not written", "too few dots", "not written"]
  expect ways(tab) == "1,420 ways to share the pearls still fit."
}

test "a direct hit's clue narrows the ways, and the later bumps of its chain still need dots" {
  tab = open_pool()
  aim_at(tab, :brick, :ember)
  slide(tab)
  expect kicks(tab)[0] == "B 48 : 72 E" and ways(tab).starts_with("2 ways")
  fits = tab.texts(css(".fit"))
  expect tab.texts(css(".row-link"))
      .filter(label => { fits[Int(label[1] - 'a')] == "too few dots" })
    == ["1b", "1e", "1f"]
}

test "a direct hit can settle a pool" {
  tab = open_pool()
  aim_at(tab, :damson, :ash)
  slide(tab)
  expect kicks(tab)[0] == "A 100 : 20 D" and ways(tab).starts_with("Only one way")
}

test "a glance still needs dots" {
  set_time_limit(2m)
  tab = open_pool("/?pool=2")
  aim_at(tab, :ember, :ash)
  tab.click(each("Turn left", "Turn right"))
  expect advice(tab).starts_with("Ember will glance off Ash")
  slide(tab)
  expect kicks(tab)[0] == "A – E" and tab.texts(css(".fit"))[0] == "too few dots"
}

fn paces_after(number: Int, bowl: Bowl, target: Bowl) -> List<Pace> {
  paces_of(first_glide(number, direct_slide(number, bowl, target)))
}

// Looks at each mark's middle, and along both of its arms, farther out than a dot reaches.
fn shows_marks(tab: BrowserTab, pace: Pace, under_pearl: Point? = none) -> Bool {
  pace.marks.all(mark => [-11.0, 0.0, 11.0].all(aside => {
    place = mark + pace.course().perpendicular() * aside
    if under_pearl is some(pearl) and distance(place, pearl) < 12.0 { return true }
    color = color_at(tab, place)
    color.a == 255 and difference(color, pace.trail.bowl.color) < 150
  }))
}

test "pace marks appear once the slide has been watched, and go with its trails" {
  set_time_limit(2m)
  [pace] = paces_after(223, :ash, :gold)[..] else panic("only Gold should have marks")
  tab = open_pool("/?pool=223")
  expect not shows_marks(tab, pace)
  tab.click("Slide")
  wait(3s)
  expect not shows_marks(tab, pace)
  wait_for_halt()
  expect shows_marks(tab, pace)
  tab.click("Aim Fern")
  slide(tab)
  expect not shows_marks(tab, pace)
  tab.click("Show slide 1")
  expect shows_marks(tab, pace)
}

test "pace marks show over a resting bowl, with its lid on or off" {
  set_time_limit(2m)
  glide = first_glide(42, direct_slide(42, :gold, :brick))
  pace = paces_of(glide).first_where(it => it.trail.bowl == :gold) else panic("Gold has no marks")
  expect pace.marks.all(mark => distance(mark, glide.place_at(:brick, halt_time)) < bowl_radius)
  tab = open_on(each(false, true), "/?pool=42")
  tab.set_reduced_motion(true)
  aim_at(tab, :gold, :brick)
  slide(tab)
  expect shows_marks(tab, pace)
  lift_anyway(tab)

  // Brick's one pearl comes first.
  expect shows_marks(tab, pace, under_pearl: glide.place_at(:brick, halt_time))
}

test "a drag from mark to mark over a resting bowl measures, and spends no slide" {
  set_time_limit(2m)
  tab = open_pool("/?pool=42")
  aim_at(tab, :gold, :brick)
  slide(tab)
  [from, to] = paces_after(42, :gold, :brick)[1].marks
  pull(tab, from, to)
  tab.pointer_up()
  wait_for_halt()

  // Gold weighs 7 and Brick weighs 2, so Gold goes on at 60 * 5 / 9.
  expect advice(tab)
    == "On pace marks, Gold went 33 mm in 1 gap: 33.0 mm a flash, on a course of 100°."
  expect tab.is_disabled("Show slide 2")
}

const on_embers = "On pace marks, Ember went 43 mm in 1 gap: 43.0 mm a flash, on a course of 162°."
const on_ashs = "On pace marks, Ash went 103 mm in 1 gap: 103.0 mm a flash, on a course of 162°."

fn after_ember_hits_ash(help: Str) -> BrowserTab {
  tab = open_pool("/?pool=2")
  choose_help(tab, help)
  aim_at(tab, :ember, :ash)
  slide(tab)
  tab
}

test "a tap, a drag and the M key measure pace marks, at every level of help" {
  set_time_limit(2m)
  tab = after_ember_hits_ash(each("Ruler only", "Readings only", "Full help"))
  for at, pace in paces_after(2, :ember, :ash) {
    reading = [on_ashs, on_embers][at]
    tap_at(tab, pace.marks[1])
    expect advice(tab) == reading
    tab.press("escape")
    pull(tab, pace.marks[0], pace.marks[1])
    tab.pointer_up()
    expect advice(tab) == reading
  }

  tab.press("escape")
  var readings = List<Text>()
  for _ in 0..10 {
    tab.press("m")
    if advice(tab).contains("pace") { readings.push(advice(tab)) }
  }

  expect readings[..2] == [on_ashs, on_embers]
}

test "the close-up measures pace marks as the speed after the hit, and for no later bump" {
  set_time_limit(2m)
  tab = after_ember_hits_ash("Full help")
  expect kicks(tab)[0] == "A 103 : 17 E" and ways(tab).starts_with("36 ways")
  expect tab.texts(css(".readings b")) == ["0", "103", "103", "60", "43", "17"]
  tab.click("Ash after: 103. Measure it")
  expect advice(tab) == on_ashs
  choose_help(tab, "Ruler only")
  tab.click("Ember after: ?. Measure it")
  expect advice(tab) == on_embers

  tab.visit("/?pool=223")
  slide(tab)
  tab.click("Bump 1b, Brick and Gold")
  expect tab.texts(css(".before b")) == ["0", "–"]
}

test "the close-up gives 0 for a bowl that a direct hit stops dead, however soon it's bumped" {
  set_time_limit(2m)
  tab = open_pool("/?pool=9")
  slide(tab)
  aim_at(tab, :ash, :brick)
  slide(tab)
  expect tab.texts(css(".readings b")) == ["60", "0", "60", "0", "60", "60"]
  expect tab.count(css("button.after")) == 1
}

test "pace marks show at the rim" {
  set_time_limit(2m)
  places = opening(31).places_at(halt_time)
  second = Slide { bowl: :fern, bearing: bearing_between(places, :fern, :ash), speed: 60 }
  paces = paces_of(Glide(deal(31), places, second))
  expect paces.size == 2 and paces[0].marks[1].length() > pool_radius
  tab = open_on(each(false, true), "/?pool=31")
  slide(tab)
  aim_at(tab, :fern, :ash)
  slide(tab)
  expect paces.all(pace => shows_marks(tab, pace))
}

test "How to play explains the marks" {
  tab = open_pool()
  tab.click("How to play")
  expect tab.is_visible("pace marks")
}
