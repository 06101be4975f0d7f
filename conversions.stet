// Conversions of accept limits. Each one rounds inward, and keeps the characterization flag.

part of guardband

// The smallest step that a gauge shows, such as 0.001.
pub type Resolution = Measure where it > 0

// Moves each limit inward to the nearest number that the gauge can show, and adds that distance to
// its band. Every reading that the gauge can show is judged as it was before.
pub fn Limits.rounded_to(self, resolution: Resolution) -> Limits fails Refusal uses nothing {
  claim if succeeds and @lower is some(exact) {
    result.lower is some(limit)
      and limit.spec_limit == exact.spec_limit
      and limit.value.units == exact.value.units.ceil_div(resolution.units) * resolution.units
      and limit.value >= exact.value
  }

  claim if succeeds and @upper is some(exact) {
    result.upper is some(limit)
      and limit.spec_limit == exact.spec_limit
      and limit.value.units == exact.value.units.floor_div(resolution.units) * resolution.units
      and limit.value <= exact.value
  }

  claim if succeeds { result.is_like(self) and result.unit == @unit }

  step = resolution.units
  lower = @lower.map(limit => Draft {
    value: i128(limit.value.units) + (-i128(limit.value.units)).floor_mod(step),
    spec_limit: limit.spec_limit.units,
  })

  upper = @upper.map(limit => Draft {
    value: i128(limit.value.units) - limit.value.units.floor_mod(step),
    spec_limit: limit.spec_limit.units,
  })

  Limits.from_drafts(lower, upper, @unit, @is_characterization())
}

// Whether both have limits on the same sides, with the same flag.
spec fn Limits.is_like(self, other: Limits) -> Bool {
  @lower?.is_characterization == other.lower?.is_characterization
    and @upper?.is_characterization == other.upper?.is_characterization
}
