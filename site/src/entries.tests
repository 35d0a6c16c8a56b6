import ./sample_games { chain }

expect [0, 25, 26].map(letters) == ["a", "z", "aa"]

test "entries are labeled by slide, and then by bump" {
  labels = entries_for([chain(), chain()]).map(entry => entry.label)
  expect labels[..2] == ["1a", "1b"] and labels.has("2a")
}

test "a bump between two loaded bowls balances for any counts in the right ratio" {
  entry = entries_for([chain()])[1]
  var sheet = Sheet()
  sheet.write(:brick, 5)
  expect fit(sheet, entry) == :unwritten
  sheet.write(:cobalt, 1)
  expect fit(sheet, entry) == :unbalanced
  sheet.write(:cobalt, 2)
  expect fit(sheet, entry) == :balanced
}
