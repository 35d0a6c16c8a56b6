expect to_millimeters(11_499_999) == 11
expect to_millimeters(11_500_000) == 12

test "the slowest slide of the empty bowl gives each load its own mark" {
  struck = List.filled_by(7, pearls => kicks(slowest * millimeter, 1, pearls + 1).second)
  expect struck.map(to_millimeters) == [40, 27, 20, 16, 13, 11, 10]
}

test "a faint bump leaves several weights open" {
  expect [1, 2, 3, 4, 5, 6, 7].filter(guess => is_balanced(1, 9, guess, 2)) == [4, 5, 6]
}
