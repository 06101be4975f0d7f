// A drawing's spec limits, and whether they make sense.

part of guardband

// The spec limits on a drawing. A one-sided tolerance leaves one of them out.
pub data Tolerance is Json {
  lower: Measure? = none,
  upper: Measure? = none,
  unit: Unit,
  // For what can't be below zero, such as flatness. This stands in place of `lower`, but zero isn't
  // a limit, so it gets no band.
  ends_at_zero: Bool = false,
}

fn check_tolerance(tolerance: Tolerance) fails Refusal {
  if tolerance.lower is none and tolerance.upper is none { fail :no_spec_limit }
  if tolerance.lower is some(lower) and tolerance.upper is some(upper) and lower >= upper {
    fail :spec_out_of_order
  }

  if tolerance.ends_at_zero {
    if tolerance.lower is not none { fail :spec_out_of_order }
    if tolerance.upper is some(upper) and upper <= 0 { fail :spec_out_of_order }
  }
}
