// A save holds slides but no paths, so these pin how they play out. If one fails, the change has
// rewritten the games that people have saved. Undo the change, and leave the figures alone.
import codec
import json
import sha256
import test_tabs
import ./bowls { Bowl, deal }
import ./entries { Entry, entries_for }
import ./glide { Glide, halt_time, play_all }
import ./layout { scatter }
import ./logbook { Logbook }
import ./page_tests/player {
  advice, choose_help, is_by_hand, kicks, open_pool, open_with_ruler, pool_and_total, reload_with,
  shows_lid,
}
import ./plane { Point, point }
import ./slide { Slide }

// Pool 12 has had all seven slides, with direct hits, glances, a miss and a bump while coasting.
const saved_game = concat([
  `{"sheets":[[12,{"slides":[`,
  `{"bowl":"ash","bearing":208614,"speed":60},{"bowl":"fern","bearing":67031,"speed":70},`,
  `{"bowl":"cobalt","bearing":254369,"speed":40},{"bowl":"gold","bearing":5941,"speed":55},`,
  `{"bowl":"brick","bearing":243352,"speed":70},{"bowl":"ember","bearing":276325,"speed":47},`,
  `{"bowl":"damson","bearing":128778,"speed":66}],`,
  `"counts":[0,2,null,null,null,null,null],"is_lifted":false}]],"latest":12}`,
]).utf8_lossy()

// Where the bowls lie at first, and after each slide.
const resting: List<Text> = [
  "0.0 330.0, -248.9 -15.6, 118.2 -80.9, -243.4 197.2, -195.3 -301.2, 24.4 -243.5, 308.4 147.7",
  "-104.8 201.7, -248.9 -15.6, 118.2 -80.9, -369.9 -2.9, -195.3 -301.2, 24.4 -243.5, 404.3 65.4",
  "-171.5 138.9, -147.3 -121.7, -348.4 101.6, -382.8 -21.2, -195.3 -301.2, -409.7 -180.6, 404.3 65.4",
  "-171.5 138.9, 0.7 -0.6, -336.0 146.0, -296.1 -185.9, 286.6 -198.1, -89.2 -167.1, 404.3 65.4",
  "-171.5 138.9, 346.9 -8.7, -336.0 146.0, -296.1 -185.9, 286.6 -198.1, -255.8 -306.9, -27.4 -125.2",
  "-171.5 138.9, -119.0 261.0, -336.0 146.0, -264.6 46.9, -285.7 -160.0, -265.8 -339.7, -27.4 -125.2",
  "-171.5 138.9, -119.0 261.0, -336.0 146.0, -264.6 46.9, -81.3 -327.3, 110.7 385.4, -27.4 -125.2",
  "-320.5 318.0, -169.9 269.3, 281.8 -6.6, -430.7 105.0, -147.4 -341.8, 280.6 -248.8, 90.0 40.7",
]

// The notebook's lines for each slide.
const notebook: List<List<Text>> = [
  ["A 105 : 15 D", "A 64 : 13 G"],
  ["C 54 : 82 F", "A 52 : 9 C", "B 57 : 28 C", "B – F", "B – F"],
  ["C 43 : 37 D", "D – F", "E 32 : 55 F", "B – F", "D – F"],
  ["B 67 : 40 G", "F 21 : 16 G"],
  ["B 93 : 40 E", "E 26 : 46 F", "D – F"],
  ["E 34 : 60 F"],
  [
    "C – D", "A – C", "B – C", "A 111 : 22 G", "B – F", "A 178 : 45 F", "E 15 : 21 G", "A – G",
    "C 27 : 40 F",
  ],
]

fn listed(places: [Point], decimals: Int) -> Text {
  places.map(place => "{place.x.to_fixed(decimals)} {place.y.to_fixed(decimals)}").join(", ")
}

fn line_for(entry: Entry) -> Text {
  kicks = if entry.clue is some(clue) { "{clue.first_kick} : {clue.second_kick}" } else { "–" }
  "{entry.bump.first.bowl.initial} {kicks} {entry.bump.second.bowl.initial}"
}

test "a saved game plays out to the same places and clues" {
  logbook = json.decode<Logbook>(saved_game)
  expect json.encode(logbook) == saved_game
  expect Bowl.all.map(bowl => deal(12).pearls_in(bowl)) == [0, 2, 5, 6, 6, 3, 4]
  glides = play_all(deal(12), scatter(12), logbook.sheet_for(12).slides)
  expect listed(scatter(12), 1) == resting[0]
  expect glides.map(glide => listed(glide.places_at(halt_time), 1)) == resting[1..]
  expect glides.map(glide => entries_for([glide]).map(line_for)) == notebook
}

// Whether a bump is the first of its slide, and has a clue though a bowl left too few dots.
fn has_clue_without_dots(glide: Glide, entry: Entry) -> Bool {
  entry.bump == glide.bumps[0]
    and entry.clue is not none
    and [entry.bump.first, entry.bump.second].any(party => glide.after(party).gap_count() == 0)
}

// Seven slides in each pool, written out to a thousandth of a millimeter. The digest is older than
// pace marks, so the clues that they gave are left out of it, and listed beside it.
fn digest_of_games(numbers: [Int]) -> (Text, List<Text>) {
  var record = "", gained = List<Text>()
  for number in numbers {
    slides = List.filled_by(7, turn => Slide {
      bowl: Bowl.all[(number + 3 * turn) % 7],
      bearing: (number * 7919 + turn * 104_729) % 360_000,
      speed: 40 + (number + 11 * turn) % 31,
    })

    glides = play_all(deal(number), scatter(number), slides)
    for bowl in Bowl.all { record.add("{deal(number).pearls_in(bowl)}") }
    for glide in glides { record.add(listed(glide.places_at(halt_time), 3)) }
    for entry in entries_for(glides) {
      is_gained = has_clue_without_dots(glides[entry.slide], entry)
      if is_gained { gained.push("{number} {entry.label} {line_for(entry)}") }
      clue = if is_gained { none } else { entry.clue }
      record.add("{entry.label}{line_for(Entry { ..entry, clue })}")
    }
  }

  (codec.hex(sha256.sha256(record)[..8]), gained)
}

// Each bump magnifies an error, so these notice a velocity that's out by one nanometer.
test "three hundred more games play out as they always have" {
  numbers = List.filled_by(200, at => at + 1) + List.filled_by(100, at => 999_999 - 9973 * at)
  (digest, gained) = digest_of_games(numbers)
  expect digest == "ddeeb6cf569b4a50"
  expect gained == ["122375 5a F 37 : 43 G"]
}

test "the page resumes a saved game, with the same places and clues" with test_tabs {
  set_time_limit(2m)
  tab = open_pool()
  reload_with(tab, saved_game)
  expect pool_and_total(tab) == ["Pool 12", "26"] and tab.is_checked("Brick: 2")
  expect advice(tab) == "That was the last slide. Write your counts, and lift the lids."
  expect kicks(tab) == notebook.reversed().flat_map(lines => lines)
  for at, place in resting[7].split_text(", ").list() {
    [x, y] = place.words().list().filter_map(word => word.to_float())[..] else panic("not a place")
    expect shows_lid(tab, Bowl.all[at], point(x, y))
  }
}

test "a save from before there were readings has none, and is all still to measure" with test_tabs {
  set_time_limit(2m)
  tab = open_with_ruler(12)
  reload_with(tab, saved_game)
  lines = notebook.reversed().flat_map(it => it)
  expect kicks(tab) == lines.map(line => {
    words = if line.contains("–") { "too few dots" } else { "to measure" }
    "{line[..1]} {words} {line[line.size - 1..]}"
  })

  expect not tab.screen().contains("couldn't be read") and not is_by_hand(tab)
  choose_help(tab, "Full help")
  expect kicks(tab) == lines
}
