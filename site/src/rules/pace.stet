// How fast someone walks. The rules count in whole millimeters, milliliters and ticks, so that
// "meeting" and "nothing is lost" are exact, and a night plays out the same on every screen.

pub const ticks_per_second = 50
pub const bucket_size = 10_000

pub type Strength = Int where 1 <= it <= 10

// The milliliters in a bucket.
pub type Load = Int where 0 <= it <= bucket_size

// A dry floor is 0, and one that can't get any wetter is 100.
pub type Wetness = Int where 0 <= it <= 100

// Returns millimeters a second.
pub fn pace(strength: Strength, load: Load, wetness: Wetness) -> Int {
  // Nobody is ever stuck, however weak they are and however bad the going.
  claim 200 <= result <= 3400

  dry_pace(strength, load) * (200 - wetness) / 200
}

// Returns the millimeters that are covered in one tick.
pub fn stride(strength: Strength, load: Load, wetness: Wetness) -> Int {
  claim 4 <= result <= 68

  pace(strength, load, wetness) / ticks_per_second
}

// Everyone trots at much the same pace with an empty bucket. It's the water that tells them apart,
// and that's why their order matters.
fn dry_pace(strength: Strength, load: Load) -> Int {
  claim 400 <= result <= 3400

  trot = 2800 + 60 * strength
  muscle = 5000 * strength
  trot * muscle / (muscle + 3 * load)
}

pub proof fn strength_always_speeds(
  weak: Strength,
  strong: Strength,
  load: Load,
  wetness: Wetness,
) {
  claim if weak < strong { pace(weak, load, wetness) < pace(strong, load, wetness) }
}

pub proof fn load_never_speeds(strength: Strength, light: Load, heavy: Load, wetness: Wetness) {
  claim if light <= heavy {
    pace(strength, heavy, wetness) <= pace(strength, light, wetness)
  }
}

pub proof fn a_full_bucket_tells(strength: Strength, wetness: Wetness) {
  claim pace(strength, bucket_size, wetness) * 3 <= pace(strength, 0, wetness) * 2
}

pub proof fn wetness_always_slows(strength: Strength, load: Load, drier: Wetness, wetter: Wetness) {
  claim if drier < wetter { pace(strength, load, wetter) < pace(strength, load, drier) }
}
