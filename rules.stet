// The decision rules, which say how wide each band is.

part of guardband

// The Decimals beneath Fraction and Risk. A type with a range has no `read`, so a program needs
// these names for typed text, as in `Risk.of(try Probability.read(text))`.
pub type Ratio = Decimal(9)
pub type Probability = Decimal(18)

// A multiple of the expanded uncertainty. It may be more than 1, except when widening.
pub type Fraction = Ratio where it >= 0

// A probability, so 2% is 0.02. A part that reads right at a spec limit is already out of spec half
// of the time, so a target of 0.5 or more would ask for limits that aren't tightened.
pub type Risk = Probability where 0 < it < 0.5

// Each band is one of these:
// - `fraction`: that multiple of the expanded uncertainty.
// - `false_accept_risk`: just wide enough that a part which reads at an accept limit has at most
//   that chance of being out of spec.
pub type Rule = fraction(Fraction) | false_accept_risk(Risk)

fn band_for_risk(tolerance: Tolerance, standard_deviation: F64, target: Risk) -> Int? {
  // `check_tolerance` has seen to this, so the width can't be negative. As a `proved require`, it
  // would make `stet add` prove the package's claims, which takes each importer half a minute.
  require if tolerance.lower is some(lower) and tolerance.upper is some(upper) { lower < upper }

  if tolerance.lower is some(lower) and tolerance.upper is some(upper) {
    width = u64(i128(upper.units) - lower.units)
    risk.smallest_band(F64(target), standard_deviation, width)
  } else {
    risk.smallest_band(F64(target), standard_deviation, none)
  }
}

// Why there are no limits, if no band that a Measure can hold meets the rule. A larger one would
// cross the middle of any tolerance, and take any upper limit past zero.
fn refusal_for_no_band(tolerance: Tolerance) -> Refusal {
  has_both_limits = tolerance.lower is not none and tolerance.upper is not none
  if has_both_limits or tolerance.ends_at_zero { :window_closed } else { :out_of_range }
}
