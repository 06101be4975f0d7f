// Finds the band that meets a target false-accept risk. A part's true value is taken to be normally
// distributed around its reading, as in JCGM 106. All distances here are in one unit.

// Floating-point error in a risk is below one part in 10^13. Aiming this far under the target keeps
// that error from ever making a band too narrow.
const safety_factor = 1.0 - 1e-12

// Returns the smallest band for which a part that reads at the accept limit is out of spec with a
// chance of at most `target`. `width` is the distance between the spec limits, if there are two.
// Returns none if no band is enough, up to half of `width` or else the largest Int.
pub fn smallest_band(target: F64, standard_deviation: F64, width: u64?) -> Int? {
  spec widest = if width is some(distance) { Int(distance / 2) } else { Int.max_value() }

  claim if result is some(band) {
    0 <= band <= widest
      and meets_target(band, target, standard_deviation, width)
      and (band == 0 or not meets_target(band - 1, target, standard_deviation, width))
  }

  claim (result is not none) == meets_target(widest, target, standard_deviation, width)

  if standard_deviation == 0.0 { return 0 }

  // The risk falls all the way from a spec limit to the middle, so a binary search finds the band.
  var low = 0, high = if width is some(distance) { Int(distance / 2) } else { Int.max_value() }
  if not (risk_at(high, standard_deviation, width) <= target * safety_factor) { return none }
  while low < high {
    decreases high - low

    // The answer stays between a band that misses the target and one that meets it.
    invariant meets_target(high, target, standard_deviation, width)
    invariant low == 0 or not meets_target(low - 1, target, standard_deviation, width)

    middle = low + (high - low) / 2
    if risk_at(middle, standard_deviation, width) <= target * safety_factor {
      high = middle
    } else {
      low = middle + 1
    }
  }

  high
}

// The chance that a part is out of spec if it reads `band` inside a spec limit. In a narrow
// tolerance it could be beyond the far limit too, so both count.
fn risk_at(band: Int, standard_deviation: F64, width: u64?) -> F64 {
  beyond_near_limit = normal_tail(F64(band) / standard_deviation)
  distance = width else return beyond_near_limit
  beyond_near_limit + normal_tail(F64(i128(distance) - band) / standard_deviation)
}

// The chance that a standard normal value is above z.
fn normal_tail(z: F64) -> F64 { (z / 2.0.sqrt()).erfc() / 2.0 }

// Whether the chance of being beyond either spec limit is at least one part in 10^12 under the
// target. A chance that's a NaN isn't. This shares nothing with the search, so that a slip in the
// search's formula or in its safety factor can't change the claims too.
pub spec fn meets_target(band: Int, target: F64, deviation: F64, width: Int?) -> Bool {
  if deviation == 0.0 { return true }
  near = (F64(band) / deviation / 2.0.sqrt()).erfc() / 2.0
  chance = match width {
    some(distance) => near + (F64(distance - band) / deviation / 2.0.sqrt()).erfc() / 2.0
    none => near
  }

  chance <= target * 0.999_999_999_999
}
