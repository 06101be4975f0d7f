// Turns spec limits into the accept limits that operators use at the gauge, by moving each one
// inward by a guardband that allows for measurement uncertainty. Only one call,
// `widen_for_characterization`, moves them outward, and a program can forbid it.

pub module

part units
part limits
part conversions
part reports
part plans
part plan_reports
part inspections
part inspection_reports
part proofs/entries
part proofs/formats

import csv
import format
import json { Json }
import ./risk

must not panic

// The spec limits on a drawing. A one-sided tolerance leaves one of them out.
pub data Tolerance is Json {
  lower: Measure? = none,
  upper: Measure? = none,
  unit: Unit,
  // For what can't be below zero, such as flatness. This stands in place of `lower`, but zero isn't
  // a limit, so it gets no band.
  ends_at_zero: Bool = false,
}

// An expanded uncertainty, in the gauge's unit.
pub type Uncertainty = Measure where it >= 0

// The Decimals beneath CoverageFactor, Fraction and Risk. A type with a range has no `read`, so a
// program needs these names for typed text, as in `Risk.of(try Probability.read(text))`.
pub type Factor = Decimal(9)
pub type Ratio = Decimal(9)
pub type Probability = Decimal(18)

// The k on a calibration certificate: the expanded uncertainty is k standard deviations.
pub type CoverageFactor = Factor where it > 0

pub data Gauge {
  uncertainty: Uncertainty,
  coverage_factor: CoverageFactor = 2,
  // The uncertainty's unit, as on the certificate. With none, it's the tolerance's.
  unit: Unit? = none,
}

// Without this, other packages couldn't print a Gauge, since its unit may hold text.
Gauge is Shown {
  fn text(self) -> Text {
    unit_field = if @unit is some(unit) { ", unit: {unit.stand_in()}" } else { "" }
    "Gauge \{ uncertainty: {@uncertainty}, coverage_factor: {@coverage_factor}{unit_field} }"
  }
}

// A format refuses a type that's Shown, unless it has a line. This one is for every format.
pub Gauge is format.Coded

// A multiple of the expanded uncertainty. It may be more than 1, except when widening.
pub type Fraction = Ratio where it >= 0

// A probability, so 2% is 0.02. A part that reads right at a spec limit is already out of spec half
// of the time, so a target of 0.5 or more would ask for limits that aren't tightened.
pub type Risk = Probability where 0 < it < 0.5

// A decision rule, which says how wide each band is.
// - `fraction`: that multiple of the expanded uncertainty.
// - `false_accept_risk`: just wide enough that a part which reads at an accept limit has at most
//   that chance of being out of spec.
pub type Rule = fraction(Fraction) | false_accept_risk(Risk)

pub type Refusal =
  | no_spec_limit
  | spec_out_of_order
  | window_closed
  | out_of_range
  | not_a_length
  | too_far_outside

Refusal is Shown {
  fn text(self) -> Text {
    match self {
      :no_spec_limit => "the tolerance has neither a lower nor an upper limit"
      :spec_out_of_order => "the spec limits are out of order, or don't agree with an end at zero"
      :window_closed => "no window is left between the accept limits"
      :out_of_range => "a limit or a band is too large, so use a larger unit"
      :not_a_length => "only units of length can be converted"
      :too_far_outside =>
        "limits can be widened by one uncertainty at most, which is a fraction of 1"
    }
  }
}

// Returns accept limits that are inside the tolerance by the band that the rule asks for.
pub fn tighten(tolerance: Tolerance, gauge: Gauge, rule: Rule) -> Limits fails Refusal
    uses nothing {
  // No accept limit is outside the spec, and none is missing.
  claim if succeeds and tolerance.lower is some(spec_limit) {
    result.lower is some(limit) and limit.value >= spec_limit
  }

  claim if succeeds and tolerance.upper is some(spec_limit) {
    result.upper is some(limit) and limit.value <= spec_limit
  }

  claim if succeeds {
    result.is_for(tolerance) and not result.is_characterization()
  }

  spec is_usable = gauge.suits(tolerance) and has_room(tolerance, 0)

  // A fraction's band is exact, and is refused only if it leaves no window or doesn't fit.
  claim if rule is :fraction(fraction) and gauge.suits(tolerance) {
    spec band = (gauge.size_for(tolerance) * fraction.units).ceil_div(
      scale_of(tolerance.unit) * 1_000_000_000
    )
    succeeds == has_room(tolerance, band) and if succeeds { result.has_bands_of(band) }
  }

  // A target risk's band is safe for this gauge, and one that's a step narrower isn't.
  claim if succeeds and rule is :false_accept_risk(target) {
    spec band = (result.lower else result.upper)?.band.units else 0
    result.has_bands_of(band)
      and is_safe(tolerance, gauge, band, target)
      and (band == 0 or not is_safe(tolerance, gauge, band - 1, target))
  }

  // A target risk is refused only if a band that takes all the room there is still isn't safe.
  claim if fails and rule is :false_accept_risk(target) and is_usable {
    any band in 0..=widest_band(tolerance) {
      not has_room(tolerance, band + 1) and not is_safe(tolerance, gauge, band, target)
    }
  }

  // A refusal names its cause. Between two ends, any band that's too wide closes the window.
  claim (fails :no_spec_limit) == (tolerance.lower is none and tolerance.upper is none)
  claim (fails :spec_out_of_order) == is_out_of_order(tolerance)
  claim (fails :not_a_length) == (has_room(tolerance, 0) and not gauge.suits(tolerance))
  claim if fails and is_usable {
    spec has_two_ends = width_of(tolerance) is not none or tolerance.ends_at_zero
    if has_two_ends { fails :window_closed } else { fails :out_of_range }
  }

  check_tolerance(tolerance)
  uncertainty = gauge.uncertainty_in(tolerance.unit)
  band: i128? = match rule {
    :fraction(fraction) => uncertainty.times(fraction, :ceiling)
    :false_accept_risk(target) =>
      band_for_risk(tolerance, uncertainty.to_float() / F64(gauge.coverage_factor), target)
  }

  inward = band else fail refusal_for_no_band(tolerance)
  Limits.inset(tolerance, inward, is_characterization: false)
}

// Returns limits that are OUTSIDE the tolerance, by at most `fraction` of the uncertainty, for
// studying a gauge. A fraction above 1 is refused. Each limit is flagged, even if it didn't move.
// README.md has the lines for a program's package.stet that forbid this call.
pub restricted fn widen_for_characterization(
  tolerance: Tolerance,
  gauge: Gauge,
  fraction: Fraction,
) -> Limits fails Refusal uses nothing {
  weakens "Parts that are outside their spec limits will be accepted."

  spec distance =
    (gauge.size_for(tolerance) * fraction.units).floor_div(scale_of(tolerance.unit) * 1_000_000_000)

  claim succeeds == (fraction <= 1 and gauge.suits(tolerance) and has_room(tolerance, -distance))
  claim if succeeds { result.is_for(tolerance) and result.has_bands_of(-distance) }
  claim if succeeds { result.is_characterization() }
  claim (fails :no_spec_limit) == (tolerance.lower is none and tolerance.upper is none)
  claim (fails :spec_out_of_order) == is_out_of_order(tolerance)
  claim (fails :too_far_outside) == (fraction > 1 and has_room(tolerance, 0))
  claim if fails and fraction <= 1 and has_room(tolerance, 0) {
    if gauge.suits(tolerance) { fails :out_of_range } else { fails :not_a_length }
  }

  check_tolerance(tolerance)
  if fraction > 1 { fail :too_far_outside }
  outward = gauge.uncertainty_in(tolerance.unit).times(fraction, :floor) else fail :out_of_range
  Limits.inset(tolerance, -i128(outward), is_characterization: true)
}

// An uncertainty in a tolerance's unit, as `size / scale` of a Measure's units. Nine places may not
// hold it, and rounding it would leave an error for the rule to multiply.
data ExactUncertainty { size: ScaledSteps, scale: Nanometers }

fn Gauge.uncertainty_in(self, unit: Unit) -> ExactUncertainty fails Refusal {
  own_unit = @unit else unit
  if not are_comparable(own_unit, unit) { fail :not_a_length }
  ExactUncertainty { size: scaled(@uncertainty, own_unit), scale: scale_of(unit) }
}

// Returns none if the product is too large for a band in either direction.
fn ExactUncertainty.times(self, fraction: Fraction, rounding: Round) -> u64? {
  u64.of(try @size.mul_div(fraction.units, @scale * fraction_scale, rounding))
}

// The whole part is converted by itself, so that a whole number of units gives the same float
// whatever the scale.
fn ExactUncertainty.to_float(self) -> F64 {
  whole = F64(@size.floor_div(@scale))
  rest = @size.floor_mod(@scale)
  if rest == 0 { whole } else { whole + F64(rest) / F64(@scale) }
}

fn band_for_risk(tolerance: Tolerance, standard_deviation: F64, target: Risk) -> Int? {
  if tolerance.lower is some(lower) and tolerance.upper is some(upper) {
    width = u64((i128(upper.units) - lower.units).abs())
    risk.smallest_band(F64(target), standard_deviation, width)
  } else {
    risk.smallest_band(F64(target), standard_deviation, none)
  }
}

// Why there are no limits, if no band that a Measure can hold meets the rule. A larger one would
// cross the middle of any tolerance, and take any upper limit past zero.
fn refusal_for_no_band(tolerance: Tolerance) -> Refusal {
  has_both_limits = tolerance.lower is not none and tolerance.upper is not none
  if has_both_limits or tolerance.ends_at_zero { :window_closed } else { :out_of_range }
}

const fraction_scale = 1_000_000_000  // A Fraction of 1 has this many units.

fn ceil_div(dividend: i128, divisor: Int) -> i128 {
  require divisor > 0

  quotient = dividend.floor_div(divisor)
  if dividend.floor_mod(divisor) == 0 { quotient } else { quotient + 1 }
}

fn check_tolerance(tolerance: Tolerance) fails Refusal {
  if tolerance.lower is none and tolerance.upper is none { fail :no_spec_limit }
  if tolerance.lower is some(lower) and tolerance.upper is some(upper) and lower >= upper {
    fail :spec_out_of_order
  }

  if tolerance.ends_at_zero {
    if tolerance.lower is not none { fail :spec_out_of_order }
    if tolerance.upper is some(upper) and upper <= 0 { fail :spec_out_of_order }
  }
}

spec fn is_out_of_order(tolerance: Tolerance) -> Bool {
  match (tolerance.lower, tolerance.upper) {
    (none, none) => false
    (some(_), none) => tolerance.ends_at_zero
    (none, some(upper)) => tolerance.ends_at_zero and upper <= 0
    (some(lower), some(upper)) => tolerance.ends_at_zero or upper <= lower
  }
}

// Whether the tolerance makes sense, and moving its limits inward by `band` units leaves a window
// whose numbers all fit in a Measure.
spec fn has_room(tolerance: Tolerance, band: Int) -> Bool {
  fits(band) and not is_out_of_order(tolerance) and match (tolerance.lower, tolerance.upper) {
    (none, none) => false
    (some(lower), none) => fits(lower.units + band)
    (none, some(upper)) =>
      fits(upper.units - band) and (if tolerance.ends_at_zero { band < upper.units })
    (some(lower), some(upper)) => lower.units + band < upper.units - band
      and fits(lower.units + band)
      and fits(upper.units - band)
  }
}

spec fn fits(units: Int) -> Bool { Int.min_value() <= units <= Int.max_value() }

// Whether the gauge's uncertainty is in the tolerance's unit, or can be converted to it.
spec fn Gauge.suits(self, tolerance: Tolerance) -> Bool {
  unit = @unit else return true
  unit == tolerance.unit or (unit is not :other(_) and tolerance.unit is not :other(_))
}

// The uncertainty's units, times the `scale_of` the unit that it's in.
spec fn Gauge.size_for(self, tolerance: Tolerance) -> Int {
  @uncertainty.units * scale_of(@unit else tolerance.unit)
}

// The gauge's standard deviation, as a count of units in the tolerance's unit.
spec fn Gauge.deviation_for(self, tolerance: Tolerance) -> F64 {
  // An uncertainty that's already in the tolerance's unit is taken as it is, to the last bit.
  claim if (@unit else tolerance.unit) == tolerance.unit {
    identical(result, F64(@uncertainty.units) / F64(@coverage_factor))
  }

  size = @size_for(tolerance)
  scale = scale_of(tolerance.unit)
  whole = F64(size.floor_div(scale))
  rest = size.floor_mod(scale)
  (if rest == 0 { whole } else { whole + F64(rest) / F64(scale) }) / F64(@coverage_factor)
}

// Whether a band of this many units meets the target, when this gauge measures to this tolerance.
spec fn is_safe(tolerance: Tolerance, gauge: Gauge, band: Int, target: Risk) -> Bool {
  risk.meets_target(band, F64(target), gauge.deviation_for(tolerance), width_of(tolerance))
}

// The band that reaches the middle of the tolerance, or the largest one if there's no middle.
spec fn widest_band(tolerance: Tolerance) -> Int {
  if width_of(tolerance) is some(width) { width / 2 } else { Int.max_value() }
}

spec fn width_of(tolerance: Tolerance) -> Int? {
  (try tolerance.upper).units - (try tolerance.lower).units
}
