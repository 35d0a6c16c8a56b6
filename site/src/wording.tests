import ./readings { is_nearest_tenth }

fn compared(first_kick: Int, second_kick: Int) -> Text {
  comparison(Clue { first: :fern, first_kick, second: :gold, second_kick })
}

expect compared(20, 50) == "Gold was kicked harder, so Fern weighs about 2.5 times as much."
expect compared(30, 30) == "The kicks match, so the two weigh about the same."
expect compared(3, 0) == "This was too faint a touch to say much."
expect ways(1).starts_with("Only one way")

test "every ratio of two kicks is to the nearest tenth, and a half rounds up" {
  for less in least_useful_kick..200 {
    for more in less + 1..=200 {
      ratio = compared(less, more).words().list()[8].utf8_lossy()
      expect is_nearest_tenth(ratio, more, less)
    }
  }
}
