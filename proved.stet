// Rules about several calls, worded as the harm that must never reach the people at the gauge. They
// see only what an importer sees, and share no spec function with the calls' own claims.

import ./guardband { Fraction, Gauge, Limits, Measure, Resolution, Rule, Tolerance, Unit }

// Whatever the rule and the gauge, an operator never passes a reading that's off the drawing.
pub proof fn only_readings_in_spec_pass(
  tolerance: Tolerance,
  gauge: Gauge,
  rule: Rule,
  reading: Measure,
) {
  claim if guardband.tighten(tolerance, gauge, rule) returns limits
      and limits.judge(reading) is not :reject {
    (if tolerance.lower is some(lower) { reading >= lower })
      and (if tolerance.upper is some(upper) { reading <= upper })
      and (if tolerance.ends_at_zero { reading >= 0 })
  }
}

// Limits that end at zero never scrap a perfect part, or pass a reading that can only be a mistake.
// Their window has some width, too. That's so whichever calls made them.
pub proof fn perfect_parts_pass(limits: Limits, reading: Measure) {
  claim if limits.ends_at_zero {
    limits.judge(0) is not :reject
      and limits.judge(0.000000001) is not :reject
      and (if reading < 0 { limits.judge(reading) is :reject })
  }
}

// Saying that a tolerance ends at zero never moves its upper limit, and costs a refusal only where
// that limit wouldn't be above zero.
pub proof fn zero_changes_no_band(upper: Measure, unit: Unit, gauge: Gauge, rule: Rule) {
  spec endless = Tolerance { upper, unit }
  spec ending = Tolerance { upper, unit, ends_at_zero: true }

  claim if guardband.tighten(ending, gauge, rule) returns limits {
    guardband.tighten(endless, gauge, rule) returns plain and limits.upper == plain.upper
  }

  claim if guardband.tighten(endless, gauge, rule) returns plain
      and plain.upper is some(limit)
      and limit.value > 0 {
    guardband.tighten(ending, gauge, rule) returns _
  }
}

// Whatever fraction is typed, a study never passes a reading that's further off the drawing than
// the gauge's uncertainty.
pub proof fn widening_is_slight(
  tolerance: Tolerance,
  gauge: Gauge,
  fraction: Fraction,
  reading: Measure,
) {
  claim if guardband.widen_for_characterization(tolerance, gauge, fraction) returns limits
      and limits.judge(reading) is not :reject {
    (if tolerance.lower is some(lower) { lower.units - reading.units <= gauge.uncertainty.units })
      and (if tolerance.upper is some(upper) {
        reading.units - upper.units <= gauge.uncertainty.units
      })
      and (if tolerance.ends_at_zero { reading >= 0 })
  }
}

// Converting never takes a limit further out, even by less than either unit can show. So a widened
// limit stays within the uncertainty, however many conversions follow.
pub proof fn converting_never_widens(limits: Limits, unit: Unit) {
  claim if limits.in_unit(unit) returns converted
      and size_of(limits.unit) is some(before)
      and size_of(unit) is some(after) {
    (if limits.lower is some(was) {
      converted.lower is some(now) and now.value.units * after >= was.value.units * before
    })
      and (if limits.upper is some(was) {
        converted.upper is some(now) and now.value.units * after <= was.value.units * before
      })
  }
}

// Rounding passes no reading that was rejected, and scraps no good part that the gauge can show.
pub proof fn rounding_changes_no_verdict(limits: Limits, resolution: Resolution, reading: Measure) {
  claim if limits.rounded_to(resolution) returns rounded {
    (if limits.judge(reading) is :reject { rounded.judge(reading) is :reject })
      and (if reading.units.floor_mod(resolution.units) == 0 {
        rounded.judge(reading) == limits.judge(reading)
      })
  }
}

// A part gets the same verdict in either unit, if both can show its size exactly.
pub proof fn converting_changes_no_verdict(
  limits: Limits,
  unit: Unit,
  reading: Measure,
  converted_reading: Measure,
) {
  claim if limits.in_unit(unit) returns converted
      and size_of(limits.unit) is some(before)
      and size_of(unit) is some(after)
      and reading.units * before == converted_reading.units * after {
    converted.judge(converted_reading) == limits.judge(reading)
  }
}

// The spec limits that a report shows don't depend on which units the limits have been through.
pub proof fn spec_limits_never_drift(limits: Limits, detour: Unit, unit: Unit) {
  claim if limits.in_unit(unit) returns direct
      and limits.in_unit(detour) returns halfway
      and halfway.in_unit(unit) returns indirect {
    indirect.lower?.spec_limit == direct.lower?.spec_limit
      and indirect.upper?.spec_limit == direct.upper?.spec_limit
  }
}

// A unit's size in nanometers. An inch is defined as 25.4 mm, and a thou as a thousandth of that.
spec fn size_of(unit: Unit) -> Int? {
  match unit {
    :um => 1000
    :mm => 1000 * 1000
    :m => 1000 * 1000 * 1000
    :inch => 254 * 1000 * 1000 / 10
    :thou => 254 * 1000 * 1000 / 10 / 1000
    :other(_) => none
  }
}
