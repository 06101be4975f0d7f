// The terms in which `tighten` and `widen_for_characterization` state their claims. Some of them
// repeat code on purpose. Keep them apart from it, or one slip would change both.

part of guardband

spec fn is_out_of_order(tolerance: Tolerance) -> Bool {
  match (tolerance.lower, tolerance.upper) {
    (none, none) => false
    (some(_), none) => tolerance.ends_at_zero
    (none, some(upper)) => tolerance.ends_at_zero and upper <= 0
    (some(lower), some(upper)) => tolerance.ends_at_zero or upper <= lower
  }
}

// Whether the tolerance makes sense, and moving its limits inward by `band` units leaves a window
// whose numbers all fit in a Measure.
spec fn has_room(tolerance: Tolerance, band: Int) -> Bool {
  fits(band) and not is_out_of_order(tolerance) and match (tolerance.lower, tolerance.upper) {
    (none, none) => false
    (some(lower), none) => fits(lower.units + band)
    (none, some(upper)) =>
      fits(upper.units - band) and (if tolerance.ends_at_zero { band < upper.units })
    (some(lower), some(upper)) => lower.units + band < upper.units - band
      and fits(lower.units + band)
      and fits(upper.units - band)
  }
}

spec fn fits(units: Int) -> Bool { Int.min_value() <= units <= Int.max_value() }

// Whether the gauge's uncertainty is in the tolerance's unit, or can be converted to it.
spec fn Gauge.suits(self, tolerance: Tolerance) -> Bool {
  unit = @unit else return true
  unit == tolerance.unit or (unit is not :other(_) and tolerance.unit is not :other(_))
}

// The uncertainty's units, times the `scale_of` the unit that it's in.
spec fn Gauge.size_for(self, tolerance: Tolerance) -> Int {
  @uncertainty.units * scale_of(@unit else tolerance.unit)
}

// The gauge's standard deviation, as a count of units in the tolerance's unit.
spec fn Gauge.deviation_for(self, tolerance: Tolerance) -> F64 {
  // An uncertainty that's already in the tolerance's unit is taken as it is, to the last bit.
  claim if (@unit else tolerance.unit) == tolerance.unit {
    identical(result, F64(@uncertainty.units) / F64(@coverage_factor))
  }

  size = @size_for(tolerance)
  scale = scale_of(tolerance.unit)
  whole = F64(size.floor_div(scale))
  rest = size.floor_mod(scale)
  (if rest == 0 { whole } else { whole + F64(rest) / F64(scale) }) / F64(@coverage_factor)
}

// Whether a band of this many units meets the target, when this gauge measures to this tolerance.
spec fn is_safe(tolerance: Tolerance, gauge: Gauge, band: Int, target: Risk) -> Bool {
  risk.meets_target(band, F64(target), gauge.deviation_for(tolerance), width_of(tolerance))
}

// The band that reaches the middle of the tolerance, or the largest one if there's no middle.
spec fn widest_band(tolerance: Tolerance) -> Int {
  if width_of(tolerance) is some(width) { width / 2 } else { Int.max_value() }
}

spec fn width_of(tolerance: Tolerance) -> Int? {
  (try tolerance.upper).units - (try tolerance.lower).units
}

spec fn Limits.is_for(self, tolerance: Tolerance) -> Bool {
  @lower?.spec_limit == tolerance.lower
    and @upper?.spec_limit == tolerance.upper
    and @unit == tolerance.unit
    and @ends_at_zero == tolerance.ends_at_zero
    and (if @lower is some(limit) { limit.is_exact_in(@unit) })
    and (if @upper is some(limit) { limit.is_exact_in(@unit) })
}

spec fn Limit.is_exact_in(self, unit: Unit) -> Bool {
  @exact_spec_limit == @spec_limit.units * scale_of(unit)
}

spec fn Limits.has_bands_of(self, units: Int) -> Bool {
  (if @lower is some(limit) { limit.band.units == units })
    and (if @upper is some(limit) { limit.band.units == units })
}
