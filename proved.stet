// Rules about several calls, worded as the harm that must never reach the people at the gauge. They
// see only what an importer sees, and share no spec function with the calls' own claims.

import ./guardband {
  Characteristic, Fraction, Gauge, Limits, Measure, Plan, Reading, Refusal, Resolution, Rule,
  Serial, Tolerance, Unit, UnitName,
}

// Whatever the rule and the gauge, an operator never passes a reading that's off the drawing.
pub proof fn only_readings_in_spec_pass(
  tolerance: Tolerance,
  gauge: Gauge,
  rule: Rule,
  reading: Measure,
) {
  claim if guardband.tighten(tolerance, gauge, rule) returns limits
      and limits.judge(reading) is not :reject {
    (if tolerance.lower is some(lower) { reading >= lower })
      and (if tolerance.upper is some(upper) { reading <= upper })
      and (if tolerance.ends_at_zero { reading >= 0 })
  }
}

// Limits that end at zero never scrap a perfect part, or pass a reading that can only be a mistake.
// Their window has some width, too. That's so whichever calls made them.
pub proof fn perfect_parts_pass(limits: Limits, reading: Measure) {
  claim if limits.ends_at_zero {
    limits.judge(0) is not :reject
      and limits.judge(0.000000001) is not :reject
      and (if reading < 0 { limits.judge(reading) is :reject })
  }
}

// Saying that a tolerance ends at zero never moves its upper limit, and costs a refusal only where
// that limit wouldn't be above zero.
pub proof fn zero_changes_no_band(upper: Measure, unit: Unit, gauge: Gauge, rule: Rule) {
  spec endless = Tolerance { upper, unit }
  spec ending = Tolerance { upper, unit, ends_at_zero: true }

  claim if guardband.tighten(ending, gauge, rule) returns limits {
    guardband.tighten(endless, gauge, rule) returns plain and limits.upper == plain.upper
  }

  claim if guardband.tighten(endless, gauge, rule) returns plain
      and plain.upper is some(limit)
      and limit.value > 0 {
    guardband.tighten(ending, gauge, rule) returns _
  }
}

// Whatever fraction is typed, a study never passes a reading that's further off the drawing than
// the gauge's uncertainty.
pub proof fn widening_is_slight(
  tolerance: Tolerance,
  gauge: Gauge,
  fraction: Fraction,
  reading: Measure,
) {
  spec size = amount(reading, tolerance.unit)
  spec uncertainty = amount(gauge.uncertainty, gauge.unit else tolerance.unit)

  claim if guardband.widen_for_characterization(tolerance, gauge, fraction) returns limits
      and limits.judge(reading) is not :reject {
    (if tolerance.lower is some(lower) { amount(lower, tolerance.unit) - size <= uncertainty })
      and (if tolerance.upper is some(upper) {
        size - amount(upper, tolerance.unit) <= uncertainty
      })
      and (if tolerance.ends_at_zero { reading >= 0 })
  }
}

// Whatever unit the certificate uses, a reading that passes is inside the drawing by the whole of
// the band that was asked for.
pub proof fn no_band_is_too_narrow(
  tolerance: Tolerance,
  gauge: Gauge,
  fraction: Fraction,
  reading: Measure,
) {
  spec size = amount(reading, tolerance.unit)
  spec asked_for = amount(gauge.uncertainty, gauge.unit else tolerance.unit) * fraction.units

  claim if guardband.tighten(tolerance, gauge, :fraction(fraction)) returns limits
      and limits.judge(reading) is not :reject {
    (if tolerance.lower is some(lower) {
      (size - amount(lower, tolerance.unit)) * 1_000_000_000 >= asked_for
    })
      and (if tolerance.upper is some(upper) {
        (amount(upper, tolerance.unit) - size) * 1_000_000_000 >= asked_for
      })
  }
}

// Naming the tolerance's own unit changes nothing, and a fraction's band is then a plain product.
pub proof fn own_unit_changes_nothing(
  tolerance: Tolerance,
  gauge: Gauge,
  rule: Rule,
  fraction: Fraction,
) {
  require gauge.unit is none

  spec named = Gauge { ..gauge, unit: tolerance.unit }
  spec product = gauge.uncertainty.units * fraction.units

  claim tighten_with(tolerance, gauge, rule) == tighten_with(tolerance, named, rule)
  claim widen_with(tolerance, gauge, fraction) == widen_with(tolerance, named, fraction)
  claim if guardband.tighten(tolerance, gauge, :fraction(fraction)) returns limits {
    (limits.lower else limits.upper)?.band.units == product.ceil_div(1_000_000_000)
  }

  claim if guardband.widen_for_characterization(tolerance, gauge, fraction) returns limits {
    (limits.lower else limits.upper)?.band.units == -product.floor_div(1_000_000_000)
  }
}

// An uncertainty of the same size gives the same limits or refusal in any unit of length.
pub proof fn only_the_size_matters(
  tolerance: Tolerance,
  a: Gauge,
  b: Gauge,
  rule: Rule,
  fraction: Fraction,
) {
  spec a_unit = a.unit else tolerance.unit
  spec b_unit = b.unit else tolerance.unit

  require size_of(a_unit) is not none and size_of(b_unit) is not none
  require amount(a.uncertainty, a_unit) == amount(b.uncertainty, b_unit)
  require a.coverage_factor == b.coverage_factor

  claim tighten_with(tolerance, a, rule) == tighten_with(tolerance, b, rule)
  claim widen_with(tolerance, a, fraction) == widen_with(tolerance, b, fraction)
}

// A length is the same unit, and so gives the same limits, whether it's typed, saved or written in
// a program.
pub proof fn a_length_has_one_meaning(text: Str, unit: Unit) {
  require unit is not :other(_)

  spec is_its_name = match unit {
    :m => text == "m"
    :mm => text == "mm"
    :um => text == "um" or text == "\u{b5}m" or text == "\u{3bc}m"
    :inch => text == "in" or text == "inch"
    :thou => text == "thou"
    :other(_) => false
  }

  claim (Unit.read(text) == unit) == is_its_name
  claim (Unit.from_stand_in(text) == unit) == is_its_name
  claim Unit.from_stand_in(unit.stand_in()) == unit
}

// A typed unit that isn't a length keeps its very name, and only a name that's bad is refused.
pub proof fn no_typed_unit_is_renamed(text: Str) {
  claim if Unit.read(text) is some(:other(name)) { name == text }
  claim (Unit.read(text) is none) == (text.is_empty() or UnitName.of(text) is none)
}

// Converting never takes a limit further out, even by less than either unit can show. So a widened
// limit stays within the uncertainty, however many conversions follow.
pub proof fn converting_never_widens(limits: Limits, unit: Unit) {
  claim if limits.in_unit(unit) returns converted
      and size_of(limits.unit) is some(before)
      and size_of(unit) is some(after) {
    (if limits.lower is some(was) {
      converted.lower is some(now) and now.value.units * after >= was.value.units * before
    })
      and (if limits.upper is some(was) {
        converted.upper is some(now) and now.value.units * after <= was.value.units * before
      })
  }
}

// Rounding passes no reading that was rejected, and scraps no good part that the gauge can show.
pub proof fn rounding_changes_no_verdict(limits: Limits, resolution: Resolution, reading: Measure) {
  claim if limits.rounded_to(resolution) returns rounded {
    (if limits.judge(reading) is :reject { rounded.judge(reading) is :reject })
      and (if reading.units.floor_mod(resolution.units) == 0 {
        rounded.judge(reading) == limits.judge(reading)
      })
  }
}

// A part gets the same verdict in either unit, if both can show its size exactly.
pub proof fn converting_changes_no_verdict(
  limits: Limits,
  unit: Unit,
  reading: Measure,
  converted_reading: Measure,
) {
  claim if limits.in_unit(unit) returns converted
      and size_of(limits.unit) is some(before)
      and size_of(unit) is some(after)
      and reading.units * before == converted_reading.units * after {
    converted.judge(converted_reading) == limits.judge(reading)
  }
}

// The spec limits that a report shows don't depend on which units the limits have been through.
pub proof fn spec_limits_never_drift(limits: Limits, detour: Unit, unit: Unit) {
  claim if limits.in_unit(unit) returns direct
      and limits.in_unit(detour) returns halfway
      and halfway.in_unit(unit) returns indirect {
    indirect.lower?.spec_limit == direct.lower?.spec_limit
      and indirect.upper?.spec_limit == direct.upper?.spec_limit
  }
}

// A part gets a plain `accept` just if every characteristic was measured, and every reading passed
// limits that aren't flagged.
pub proof fn only_good_parts_ship(plan: Plan, serial: Serial, readings: [Reading]) {
  claim if plan.inspect(serial, readings) returns inspection {
    (inspection.verdict is :accept)
      == every characteristic in plan.characteristics { is_good(characteristic, readings) }
  }

  // No reading gets by for want of limits to judge it.
  claim if plan.inspect(serial, readings) returns _ {
    every reading in readings {
      plan.characteristics.any(characteristic => characteristic.name == reading.name)
    }
  }
}

// A finding is flagged just if its limits are, and the inspection just if any of the plan's are.
pub proof fn flags_reach_the_record(plan: Plan, serial: Serial, readings: [Reading]) {
  claim if plan.inspect(serial, readings) returns inspection {
    every entry in inspection.entries {
      every characteristic in plan.characteristics {
        if entry.name == characteristic.name {
          entry.is_characterization == characteristic.limits.is_characterization()
        }
      }
    }
  }

  claim if plan.inspect(serial, readings) returns inspection {
    inspection.is_characterization()
      == plan.characteristics.any(characteristic => characteristic.limits.is_characterization())
  }
}

// In the limits' own unit, an inspection passes just what the operator at the gauge does.
pub proof fn findings_agree_with_the_gauge(plan: Plan, serial: Serial, readings: [Reading]) {
  claim if plan.inspect(serial, readings) returns inspection {
    every entry in inspection.entries {
      every characteristic in plan.characteristics {
        if entry.name == characteristic.name
            and entry.unit == characteristic.limits.unit
            and entry.reading is some(value) {
          match characteristic.limits.judge(value) {
            :accept => entry.finding is :accept
            :accept_for_characterization => entry.finding is :accept_for_characterization
            :reject => entry.finding is :hold | :reject
          }
        }
      }
    }
  }
}

// Tightened limits never scrap a part that's on the drawing, or keep one that's off it, whatever
// units the limits and the reading are in.
pub proof fn only_readings_off_the_drawing_are_rejected(
  tolerance: Tolerance,
  gauge: Gauge,
  rule: Rule,
  unit: Unit,
  resolution: Resolution,
  plan: Plan,
  serial: Serial,
  readings: [Reading],
) {
  claim if guardband.tighten(tolerance, gauge, rule) returns tightened
      and tightened.in_unit(unit) returns converted
      and converted.rounded_to(resolution) returns limits
      and plan.inspect(serial, readings) returns inspection {
    every entry in inspection.entries {
      every characteristic in plan.characteristics {
        if entry.name == characteristic.name
            and characteristic.limits == limits
            and entry.reading is some(value) {
          (entry.finding is not :reject) == is_on_drawing(tolerance, value, entry.unit)
        }
      }
    }
  }
}

spec type Answer = given(Limits) | refused(Refusal)

spec fn tighten_with(tolerance: Tolerance, gauge: Gauge, rule: Rule) -> Answer {
  :given(guardband.tighten(tolerance, gauge, rule) catch refusal { return :refused(refusal) })
}

spec fn widen_with(tolerance: Tolerance, gauge: Gauge, fraction: Fraction) -> Answer {
  limits = guardband.widen_for_characterization(tolerance, gauge, fraction) catch refusal {
    return :refused(refusal)
  }

  :given(limits)
}

spec fn is_good(characteristic: Characteristic, readings: [Reading]) -> Bool {
  not characteristic.limits.is_characterization()
    and readings.any(reading => reading.name == characteristic.name)
    and every reading in readings {
      if reading.name == characteristic.name { passes(characteristic.limits, reading) }
    }
}

spec fn passes(limits: Limits, reading: Reading) -> Bool {
  size = amount(reading.value, reading.unit)
  (reading.unit == limits.unit
      or (size_of(reading.unit) is not none and size_of(limits.unit) is not none))
    and (if limits.lower is some(limit) { size >= amount(limit.value, limits.unit) })
    and (if limits.upper is some(limit) { size <= amount(limit.value, limits.unit) })
    and (if limits.ends_at_zero { size >= 0 })
}

spec fn is_on_drawing(tolerance: Tolerance, value: Measure, unit: Unit) -> Bool {
  size = amount(value, unit)
  (if tolerance.lower is some(lower) { size >= amount(lower, tolerance.unit) })
    and (if tolerance.upper is some(upper) { size <= amount(upper, tolerance.unit) })
    and (if tolerance.ends_at_zero { size >= 0 })
}

// A number that can be compared with any other of the same unit, or for a length, of any length.
spec fn amount(value: Measure, unit: Unit) -> Int { value.units * (size_of(unit) else 1) }

// A unit's size in nanometers. An inch is defined as 25.4 mm, and a thou as a thousandth of that.
spec fn size_of(unit: Unit) -> Int? {
  match unit {
    :um => 1000
    :mm => 1000 * 1000
    :m => 1000 * 1000 * 1000
    :inch => 254 * 1000 * 1000 / 10
    :thou => 254 * 1000 * 1000 / 10 / 1000
    :other(_) => none
  }
}
