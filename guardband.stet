// Turns spec limits into the accept limits that operators use at the gauge. `tighten` moves each
// one inward by a band that allows for measurement uncertainty. Only `widen_for_characterization`
// moves them outward, and a program can forbid that call. Limits can then be rounded, converted and
// reported. A `Plan` gathers the limits for a whole part, and `Plan.inspect` says whether that part
// ships.

pub module

// What the two calls take.
part units
part tolerances
part gauges
part rules

// What they give, and what can be done with it.
part limits
part refusals
part conversions
part plans
part inspections

// Text, JSON and CSV.
part reports
part limit_reports
part plan_reports
part inspection_reports

// These are only for the claims and their proofs.
part band_model
part proofs/entries
part proofs/formats

import csv
import format
import json { Json }
import ./risk

must not panic

// Returns accept limits that are inside the tolerance by the band that the rule asks for.
pub fn tighten(tolerance: Tolerance, gauge: Gauge, rule: Rule) -> Limits fails Refusal
    uses nothing {
  // No accept limit is outside the spec, and none is missing.
  claim if succeeds and tolerance.lower is some(spec_limit) {
    result.lower is some(limit) and limit.value >= spec_limit
  }

  claim if succeeds and tolerance.upper is some(spec_limit) {
    result.upper is some(limit) and limit.value <= spec_limit
  }

  claim if succeeds {
    result.is_for(tolerance) and not result.is_characterization()
  }

  spec is_usable = gauge.suits(tolerance) and has_room(tolerance, 0)

  // A fraction's band is exact, and is refused only if it leaves no window or doesn't fit.
  claim if rule is :fraction(fraction) and gauge.suits(tolerance) {
    spec band = (gauge.size_for(tolerance) * fraction.units).ceil_div(
      scale_of(tolerance.unit) * 1_000_000_000
    )
    succeeds == has_room(tolerance, band) and if succeeds { result.has_bands_of(band) }
  }

  // A target risk's band is safe for this gauge, and one that's a step narrower isn't.
  claim if succeeds and rule is :false_accept_risk(target) {
    spec band = (result.lower else result.upper)?.band.units else 0
    result.has_bands_of(band)
      and is_safe(tolerance, gauge, band, target)
      and (band == 0 or not is_safe(tolerance, gauge, band - 1, target))
  }

  // A target risk is refused only if a band that takes all the room there is still isn't safe.
  claim if fails and rule is :false_accept_risk(target) and is_usable {
    any band in 0..=widest_band(tolerance) {
      not has_room(tolerance, band + 1) and not is_safe(tolerance, gauge, band, target)
    }
  }

  // A refusal names its cause. Between two ends, any band that's too wide closes the window.
  claim (fails :no_spec_limit) == (tolerance.lower is none and tolerance.upper is none)
  claim (fails :spec_out_of_order) == is_out_of_order(tolerance)
  claim (fails :not_a_length) == (has_room(tolerance, 0) and not gauge.suits(tolerance))
  claim if fails and is_usable {
    spec has_two_ends = width_of(tolerance) is not none or tolerance.ends_at_zero
    if has_two_ends { fails :window_closed } else { fails :out_of_range }
  }

  check_tolerance(tolerance)
  uncertainty = gauge.uncertainty_in(tolerance.unit)
  band: i128? = match rule {
    :fraction(fraction) => uncertainty.times(fraction, :ceiling)
    :false_accept_risk(target) =>
      band_for_risk(tolerance, uncertainty.to_float() / F64(gauge.coverage_factor), target)
  }

  inward = band else fail refusal_for_no_band(tolerance)
  Limits.inset(tolerance, inward, is_characterization: false)
}

// Returns limits that are OUTSIDE the tolerance, by at most `fraction` of the uncertainty, for
// studying a gauge. A fraction above 1 is refused. Each limit is flagged, even if it didn't move.
// README.md has the lines for a program's package.stet that forbid this call.
pub restricted fn widen_for_characterization(
  tolerance: Tolerance,
  gauge: Gauge,
  fraction: Fraction,
) -> Limits fails Refusal uses nothing {
  weakens "Parts that are outside their spec limits will be accepted."

  spec distance =
    (gauge.size_for(tolerance) * fraction.units).floor_div(scale_of(tolerance.unit) * 1_000_000_000)

  claim succeeds == (fraction <= 1 and gauge.suits(tolerance) and has_room(tolerance, -distance))
  claim if succeeds { result.is_for(tolerance) and result.has_bands_of(-distance) }
  claim if succeeds { result.is_characterization() }
  claim (fails :no_spec_limit) == (tolerance.lower is none and tolerance.upper is none)
  claim (fails :spec_out_of_order) == is_out_of_order(tolerance)
  claim (fails :too_far_outside) == (fraction > 1 and has_room(tolerance, 0))
  claim if fails and fraction <= 1 and has_room(tolerance, 0) {
    if gauge.suits(tolerance) { fails :out_of_range } else { fails :not_a_length }
  }

  check_tolerance(tolerance)
  if fraction > 1 { fail :too_far_outside }
  outward = gauge.uncertainty_in(tolerance.unit).times(fraction, :floor) else fail :out_of_range
  Limits.inset(tolerance, -i128(outward), is_characterization: true)
}
