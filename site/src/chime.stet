// The tones that the bowls ring. A bowl's tone goes by its name, and its loudness by how fast the
// two met, so that the sound gives no weight away.
import ./bowls { Bowl, Load }
import ./collision { millimeter }
import ./glide { Bump, Glide, Party }

// `delay` is in seconds.
pub data Tone { pitch: F64, loudness: F64, delay: F64 = 0.0 }

// These are on a pentatonic scale, so any two sound well together.
table pitch_of(bowl: Bowl) -> F64 {
  :ash    => 523.25
  :brick  => 587.33
  :cobalt => 659.26
  :damson => 783.99
  :ember  => 880.0
  :fern   => 1046.5
  :gold   => 1174.66
}

pub fn clink(bump: Bump) -> [Tone; 2] {
  hardness = F64(bump.closing) / F64(60 * millimeter)
  loudness = 0.01 + 0.09 * min(hardness, 1.0)
  [
    Tone { pitch: pitch_of(bump.first.bowl), loudness },
    Tone { pitch: pitch_of(bump.second.bowl), loudness },
  ]
}

pub fn fanfare() -> List<Tone> {
  Bowl.all.map(bowl => Tone { pitch: pitch_of(bowl), loudness: 0.07, delay: 0.18 * F64(Int(bowl)) })
}

// If the same two bowls meet in the same places at the same velocities, they sound the same, with
// any two loads.
pub proof fn the_sound_hides_the_load(
  glide: Glide,
  load: Load,
  index: Int,
  twin: Glide,
  other_load: Load,
) {
  require glide.is_true_to(load), 0 <= index < glide.bumps.size
  require twin.is_true_to(other_load), index < twin.bumps.size
  require arrives_alike(glide, glide.bumps[index].first, twin, twin.bumps[index].first)
  require arrives_alike(glide, glide.bumps[index].second, twin, twin.bumps[index].second)

  claim identical(clink(glide.bumps[index]), clink(twin.bumps[index]))
}

spec fn arrives_alike(glide: Glide, party: Party, twin: Glide, double: Party) -> Bool {
  party.bowl == double.bowl
    and identical(glide.after(party).from, twin.after(double).from)
    and glide.before(party).velocity == twin.before(double).velocity
}
