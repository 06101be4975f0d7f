// Conversions of accept limits. Each one rounds inward, and keeps the characterization flag.

part of guardband

// The smallest step that a gauge shows, such as 0.001, in the limits' unit.
pub type Resolution = Measure where it > 0

// Moves each limit inward to the nearest number that the gauge can show, and adds that distance to
// its band. Every reading that the gauge can show is judged as it was before.
pub fn Limits.rounded_to(self, resolution: Resolution) -> Limits fails Refusal uses nothing {
  claim if succeeds and @lower is some(exact) {
    result.lower is some(limit)
      and limit.spec_limit == exact.spec_limit
      and limit.value.units == exact.value.units.ceil_div(resolution.units) * resolution.units
      and limit.value >= exact.value
  }

  claim if succeeds and @upper is some(exact) {
    result.upper is some(limit)
      and limit.spec_limit == exact.spec_limit
      and limit.value.units == exact.value.units.floor_div(resolution.units) * resolution.units
      and limit.value <= exact.value
  }

  claim if succeeds { result.is_like(self) and result.unit == @unit }

  // It's refused only if the rounded limits leave no window, or a number doesn't fit.
  spec refusal = refusal_for(
    @lower.map(limit => Place {
      value: limit.value.units.ceil_div(resolution.units) * resolution.units,
      spec_limit: limit.spec_limit.units,
    }),
    @upper.map(limit => Place {
      value: limit.value.units.floor_div(resolution.units) * resolution.units,
      spec_limit: limit.spec_limit.units,
    }),
    @ends_at_zero,
  )

  claim succeeds == (refusal is none)
  claim (fails :window_closed) == (refusal is some(:window_closed))
  claim (fails :out_of_range) == (refusal is some(:out_of_range))

  step = resolution.units
  lower = @lower.map(limit => Draft {
    value: i128(limit.value.units) + (-i128(limit.value.units)).floor_mod(step),
    spec_limit: limit.spec_limit.units,
    exact_spec_limit: limit.exact_spec_limit,
  })

  upper = @upper.map(limit => Draft {
    value: i128(limit.value.units) - limit.value.units.floor_mod(step),
    spec_limit: limit.spec_limit.units,
    exact_spec_limit: limit.exact_spec_limit,
  })

  Limits.from_drafts(lower, upper, @unit, @ends_at_zero, @is_characterization())
}

// Gives the same limits in another unit of length. Where nine places can't hold a number exactly,
// it's rounded inward, and that goes for the drawing's spec limits too.
pub fn Limits.in_unit(self, unit: Unit) -> Limits fails Refusal uses nothing {
  // Each limit is the nearest one that isn't outside where it was.
  claim if succeeds and nanometers(@unit) is some(before) and nanometers(unit) is some(after) {
    (if @lower is some(exact) {
      result.lower is some(limit)
        and limit.value.units == (exact.value.units * before).ceil_div(after)
        and limit.spec_limit.units == Int(exact.exact_spec_limit).ceil_div(after)
    })
      and (if @upper is some(exact) {
        result.upper is some(limit)
          and limit.value.units == (exact.value.units * before).floor_div(after)
          and limit.spec_limit.units == exact.exact_spec_limit.floor_div(after)
      })
  }

  claim if unit == @unit { succeeds and result == self }
  claim if succeeds { result.is_like(self) and result.unit == unit }

  // Between lengths, it's refused only if that leaves no window, the spec limits meet or cross, the
  // upper one reaches an end at zero, or a number doesn't fit.
  claim (fails :not_a_length) == (unit != @unit and (unit is :other(_) or @unit is :other(_)))
  claim if nanometers(@unit) is some(before) and nanometers(unit) is some(after) {
    spec refusal = refusal_for(
      @lower.map(limit => Place {
        value: (limit.value.units * before).ceil_div(after),
        spec_limit: Int(limit.exact_spec_limit).ceil_div(after),
      }),
      @upper.map(limit => Place {
        value: (limit.value.units * before).floor_div(after),
        spec_limit: limit.exact_spec_limit.floor_div(after),
      }),
      @ends_at_zero,
    )

    succeeds == (refusal is none)
      and (fails :window_closed) == (refusal is some(:window_closed))
      and (fails :spec_out_of_order) == (refusal is some(:spec_out_of_order))
      and (fails :out_of_range) == (refusal is some(:out_of_range))
  }

  if unit == @unit { return self }
  before = nanometers(@unit) else fail :not_a_length
  after = nanometers(unit) else fail :not_a_length
  lower = @lower.map(limit => Draft {
    value: ceil_div(i128(limit.value.units) * before, after),
    spec_limit: ceil_div(limit.exact_spec_limit, after),
    exact_spec_limit: limit.exact_spec_limit,
  })

  upper = @upper.map(limit => Draft {
    value: (i128(limit.value.units) * before).floor_div(after),
    spec_limit: limit.exact_spec_limit.floor_div(after),
    exact_spec_limit: limit.exact_spec_limit,
  })

  Limits.from_drafts(lower, upper, unit, @ends_at_zero, @is_characterization())
}

fn ceil_div(dividend: i128, divisor: Int) -> i128 {
  require divisor > 0

  quotient = dividend.floor_div(divisor)
  if dividend.floor_mod(divisor) == 0 { quotient } else { quotient + 1 }
}

// Whether both have limits on the same sides, with the same flag and from the same drawing.
spec fn Limits.is_like(self, other: Limits) -> Bool {
  @lower?.is_characterization == other.lower?.is_characterization
    and @upper?.is_characterization == other.upper?.is_characterization
    and @lower?.exact_spec_limit == other.lower?.exact_spec_limit
    and @upper?.exact_spec_limit == other.upper?.exact_spec_limit
    and @ends_at_zero == other.ends_at_zero
}

// Where a limit and its spec limit would be, in a Measure's units, if numbers could be any size.
spec data Place { value: Int, spec_limit: Int }

// Why limits can't be at these places, or none if they can.
spec fn refusal_for(lower: Place?, upper: Place?, ends_at_zero: Bool) -> Refusal? {
  if ends_at_zero and upper is some(high) {
    if high.value <= 0 { return :window_closed }
    if high.spec_limit <= 0 { return :spec_out_of_order }
  }

  if lower is some(low) and upper is some(high) and low.value >= high.value {
    return :window_closed
  }

  if lower is some(low) and upper is some(high) and low.spec_limit >= high.spec_limit {
    return :spec_out_of_order
  }

  if lower is some(low) and not low.fits_with(low.value - low.spec_limit) { return :out_of_range }
  if upper is some(high) and not high.fits_with(high.spec_limit - high.value) {
    return :out_of_range
  }

  none
}

spec fn Place.fits_with(self, band: Int) -> Bool {
  fits(@value) and fits(@spec_limit) and fits(band)
}
