// Accept limits, and the rules that hold for all of them. Only this package can make or change one.

part of guardband

pub type Limit {
  pub readonly value: Measure,
  pub readonly spec_limit: Measure,
  // How far the value is inside the spec limit. It's negative if the value is outside.
  pub readonly band: Measure,
  // Whether this limit came from `widen_for_characterization`.
  pub readonly is_characterization: Bool,
  // The drawing's limit, which no conversion changes. `spec_limit` is this rounded inward, so that
  // the errors of several conversions can't add up.
  exact_spec_limit: ScaledSteps,
}

pub Limit is Equal

// A side has a limit if the tolerance had one there.
pub type Limits {
  pub readonly lower: Limit?,
  pub readonly upper: Limit?,
  pub readonly unit: Unit,
  // Whether the tolerance ended at zero, so that a reading below zero is rejected.
  pub readonly ends_at_zero: Bool,
}
  claim @lower is not none or @upper is not none
  claim if @ends_at_zero {
    @lower is none and @upper is some(limit) and limit.value > 0 and limit.spec_limit > 0
  }
  claim if @lower is some(lower) and @upper is some(upper) { lower.value < upper.value }
  claim if @lower is some(lower) and @upper is some(upper) { lower.spec_limit < upper.spec_limit }
  claim if @lower is some(limit) {
    limit.spec_limit.units == Int(limit.exact_spec_limit).ceil_div(scale_of(@unit))
  }
  claim if @upper is some(limit) {
    limit.spec_limit.units == limit.exact_spec_limit.floor_div(scale_of(@unit))
  }
  claim if @lower is some(limit) { limit.band == limit.value - limit.spec_limit }
  claim if @upper is some(limit) { limit.band == limit.spec_limit - limit.value }
  claim if @lower is some(limit) { limit.value >= limit.spec_limit or limit.is_characterization }
  claim if @upper is some(limit) { limit.value <= limit.spec_limit or limit.is_characterization }
  claim if @lower is some(lower) and @upper is some(upper) {
    lower.is_characterization == upper.is_characterization
  }

pub fn Limits.is_characterization(self) -> Bool {
  claim if @lower is some(limit) { result == limit.is_characterization }
  claim if @upper is some(limit) { result == limit.is_characterization }

  @lower?.is_characterization == true or @upper?.is_characterization == true
}

// Characterization limits never give a plain `accept`, so code that ships on `accept` ships nothing
// that was judged by them.
pub type Verdict = accept | accept_for_characterization | reject

// Judges a reading that's in these limits' unit. One that's exactly at a limit passes.
pub fn Limits.judge(self, reading: Measure) -> Verdict uses nothing {
  claim (result is :reject)
    == ((@lower is some(low) and reading < low.value)
      or (@upper is some(high) and reading > high.value)
      or (@ends_at_zero and reading < 0))
  claim if result is not :reject {
    (result is :accept_for_characterization) == @is_characterization()
  }

  // A reading that's out of spec is never plainly accepted.
  claim if result is :accept and @lower is some(limit) { reading >= limit.spec_limit }
  claim if result is :accept and @upper is some(limit) { reading <= limit.spec_limit }

  if @ends_at_zero and reading < 0 { return :reject }
  if @lower is some(limit) and reading < limit.value { return :reject }
  if @upper is some(limit) and reading > limit.value { return :reject }
  if @is_characterization() { :accept_for_characterization } else { :accept }
}

// A limit that hasn't been checked yet.
data Draft { value: WideSteps, spec_limit: WideSteps, exact_spec_limit: ScaledSteps }

fn Draft.moved(spec_limit: Measure, unit: Unit, distance: i128) -> Draft {
  require -(1 << 99) <= distance <= 1 << 99

  Draft {
    value: distance + spec_limit.units,
    spec_limit: spec_limit.units,
    exact_spec_limit: scaled(spec_limit, unit),
  }
}

// Moves each spec limit inward by `band` units, or outward if that's negative.
fn Limits.inset(tolerance: Tolerance, band: i128, is_characterization: Bool) -> Limits
    fails Refusal {
  require -(1 << 99) <= band <= 1 << 99
  proved require tolerance.lower is not none or tolerance.upper is not none
  proved require if tolerance.ends_at_zero { tolerance.lower is none }
  proved require band >= 0 or is_characterization

  lower = tolerance.lower.map(spec_limit => Draft.moved(spec_limit, tolerance.unit, band))
  upper = tolerance.upper.map(spec_limit => Draft.moved(spec_limit, tolerance.unit, -band))
  Limits.from_drafts(lower, upper, tolerance.unit, tolerance.ends_at_zero, is_characterization)
}

// All Limits are made here.
fn Limits.from_drafts(
  lower: Draft?,
  upper: Draft?,
  unit: Unit,
  ends_at_zero: Bool,
  is_characterization: Bool,
) -> Limits fails Refusal {
  proved require lower is not none or upper is not none
  proved require if ends_at_zero { lower is none }
  proved require if lower is some(draft) {
    draft.spec_limit == Int(draft.exact_spec_limit).ceil_div(scale_of(unit))
  }

  proved require if upper is some(draft) {
    draft.spec_limit == draft.exact_spec_limit.floor_div(scale_of(unit))
  }

  proved require if lower is some(draft) { draft.value >= draft.spec_limit or is_characterization }
  proved require if upper is some(draft) { draft.value <= draft.spec_limit or is_characterization }

  if lower is some(low) and upper is some(high) and low.value >= high.value { fail :window_closed }
  if ends_at_zero and upper is some(high) and high.value <= 0 { fail :window_closed }

  // Widened limits can stay apart in a unit that's too large to tell their spec limits apart, or to
  // tell the upper one from zero.
  if lower is some(low) and upper is some(high) and low.spec_limit >= high.spec_limit {
    fail :spec_out_of_order
  }

  if ends_at_zero and upper is some(high) and high.spec_limit <= 0 { fail :spec_out_of_order }

  Limits {
    lower: lower.map(draft => draft.finish(draft.value - draft.spec_limit, is_characterization)),
    upper: upper.map(draft => draft.finish(draft.spec_limit - draft.value, is_characterization)),
    unit,
    ends_at_zero,
  }
}

fn Draft.finish(self, band: i128, is_characterization: Bool) -> Limit fails Refusal {
  Limit {
    value: to_measure(@value),
    spec_limit: to_measure(@spec_limit),
    band: to_measure(band),
    is_characterization,
    exact_spec_limit: @exact_spec_limit,
  }
}

fn to_measure(units: i128) -> Measure fails Refusal {
  Measure.units(Int.of(units) else fail :out_of_range)
}
