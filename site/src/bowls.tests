test "a load keeps each count with its bowl" {
  load = Load([3, 0, 6, 1, 2, 2])
  expect Bowl.all.map(bowl => load.pearls_in(bowl)) == [0, 3, 0, 6, 1, 2, 2]
  expect load.total == 14
  expect load.weight_of(:ash) == 1 and load.weight_of(:damson) == 7
}

test "a pool is dealt the same way each time, with at least three different counts" (number: Int) {
  load = deal(number)
  expect load == deal(number)
  expect Set.of(load.pearls[1..]).size >= 3
}

test "the first hundred pools hardly repeat" {
  loads = List.filled_by(100, number => deal(number + 1).pearls)
  expect Set.of(loads).size >= 98
}
