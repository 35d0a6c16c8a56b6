import ./sample_games { chain, in_a_row }
import ./slide { Slide }

test "a bump rings both bowls, and a gentler one is quieter" {
  // Ash meets Brick at 60, and Brick meets Cobalt at 24.
  tones = chain().bumps[..2].flat_map(bump => clink(bump)[..])
  expect tones.map(tone => tone.pitch) == [523.25, 587.33, 587.33, 659.26]
  expect tones.map(tone => tone.loudness.to_fixed(3)) == ["0.100", "0.100", "0.046", "0.046"]
}

test "a slide's first bump sounds the same whatever the bowls hold" {
  slide = Slide { bowl: :brick, bearing: 5000, speed: 47 }
  plain = Glide(Load([0, 0, 1, 1, 1, 1]), in_a_row(), slide)
  loaded = Glide(Load([each(0..=6), each(0..=6), 1, 1, 1, 1]), in_a_row(), slide)
  expect clink(loaded.bumps[0]) == clink(plain.bumps[0])
    and loaded.bumps[0].time == plain.bumps[0].time
}
