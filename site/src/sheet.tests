const nudge = Slide { bowl: :ash, bearing: 0, speed: 50 }

fn answered(load: Load, slide_count: Int) -> Sheet {
  var sheet = Sheet()
  for _ in 0..slide_count { sheet.add(nudge) }
  for bowl in Bowl.all { sheet.write(bowl, load.pearls_in(bowl)) }
  sheet
}

test "the tally counts what's written, and a zero isn't a blank" {
  var sheet = Sheet()
  sheet.write(:brick, 4)
  sheet.write(:fern, 0)
  sheet.write(:gold, 5)
  sheet.write(:ash, 2)
  expect (sheet.written_total(), sheet.blank_count()) == (9, 3)
  sheet.write(:gold, none)
  expect (sheet.written_total(), sheet.blank_count()) == (4, 4)
}

test "fewer slides earn more stars" {
  load = Load([3, 1, 2, 2, 5, 6])
  stars = List.filled_by(8, slide_count => {
    var sheet = answered(load, slide_count)
    sheet.lift_lids()
    sheet.stars(load)
  })

  expect stars == [3, 3, 3, 2, 2, 1, 1, 1]
}

test "two counts that are swapped earn nothing, though they add up" {
  var sheet = answered(Load([1, 3, 2, 2, 5, 6]), 1)
  sheet.lift_lids()
  expect sheet.stars(Load([3, 1, 2, 2, 5, 6])) == 0
}

test "a sheet reads back from JSON, unless it breaks a rule" {
  sheet = answered(Load([3, 1, 2, 2, 5, 6]), 2)
  text = json.encode(sheet)
  expect json.try_decode<Sheet>(text) == sheet
  expect json.try_decode<Sheet>(text.replace("[0,3,", "[1,3,")) is none
}
