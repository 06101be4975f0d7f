// Gauges that have a unit of their own, with only the names that an importer sees.
import guardband { CoverageFactor, Gauge, Measure, Risk, Rule, Tolerance, Uncertainty, Unit }
import ./helpers { bands, flatness, micrometer, pin, shaft, torque, values, wrench }

test "an uncertainty in micrometers gives limits and bands in the tolerance's unit" {
  limits = guardband.tighten(shaft, micrometer, :fraction(1))
  expect "{limits}" == """
    lower limit 9.958 mm (spec 9.95, band 0.008)
    upper limit 10.042 mm (spec 10.05, band 0.008)
    """

  same = each(
    Gauge { uncertainty: 0.008 },
    Gauge { uncertainty: 0.008, unit: :mm },
    Gauge { uncertainty: 0.000008, unit: :m },
  )

  expect guardband.tighten(shaft, same, :fraction(1)) == limits
}

test "a target risk converts the uncertainty, and not the coverage factor" {
  rule = Rule.false_accept_risk(0.02)
  expect values(guardband.tighten(shaft, micrometer, rule).rounded_to(0.001)) == (9.959, 10.041)

  gauge = Gauge { ..micrometer, coverage_factor: 3 }
  expect values(guardband.tighten(shaft, gauge, rule).rounded_to(0.001)) == (9.956, 10.044)
}

test "metric and inch gauges serve either kind of drawing" {
  gauge = each(Gauge { uncertainty: 12.7, unit: :um }, Gauge { uncertainty: 0.5, unit: :thou })
  limits = guardband.tighten(pin, gauge, :fraction(1))
  expect values(limits) == (0.4985, 0.5015) and bands(limits) == (0.0005, 0.0005)
  expect limits.unit == :inch
  expect values(guardband.tighten(shaft, gauge, :fraction(1))) == (9.9627, 10.0373)
}

test "the marked call converts the uncertainty too" {
  expect "{guardband.widen_for_characterization(shaft, micrometer, 0.5)}" == """
    lower limit 9.946 mm (spec 9.95, band -0.004) [CHARACTERIZATION ONLY]
    upper limit 10.054 mm (spec 10.05, band -0.004) [CHARACTERIZATION ONLY]
    """

  expect guardband.widen_for_characterization(shaft, micrometer, 1.5) fails :too_far_outside
}

test "a converted uncertainty can close the window" {
  limits = guardband.tighten(flatness, Gauge { uncertainty: 49, unit: :um }, :fraction(1))
  expect values(limits) == (none, 0.001)

  (tolerance, gauge) = each(
    (flatness, Gauge { uncertainty: 50, unit: :um }),
    (shaft, Gauge { uncertainty: 8, unit: :mm }),
  )

  expect guardband.tighten(tolerance, gauge, :fraction(1)) fails :window_closed
}

test "a unit that isn't a length serves a tolerance in the same unit" {
  expect "{guardband.tighten(torque, wrench, :fraction(1))}"
    == "lower limit 12.5 N·m (spec 12, band 0.5)"
  expect values(guardband.widen_for_characterization(torque, wrench, 1)) == (11.5, none)
}

test "different units are refused unless both are lengths, even if there'd be no band" {
  (tolerance, gauge) = each(
    (torque, Gauge { uncertainty: 0.5, unit: :other("lbf·ft") }),
    (torque, Gauge { uncertainty: 0.5, unit: :mm }),
    (torque, Gauge { uncertainty: 0, unit: :mm }),
    (shaft, wrench),
    (shaft, Gauge { uncertainty: 0.008, unit: :other("mm") }),
  )

  rule: Rule = each(:fraction(1), :fraction(0), :false_accept_risk(0.02))
  expect guardband.tighten(tolerance, gauge, rule) fails :not_a_length
  expect guardband.widen_for_characterization(tolerance, gauge, each(1, 0)) fails :not_a_length
}

test "a bad tolerance, or too large a fraction for widening, is refused before the unit" {
  expect guardband.widen_for_characterization(shaft, wrench, 2) fails :too_far_outside

  backward = Tolerance { lower: 10.05, upper: 9.95, unit: :mm }
  expect guardband.tighten(backward, wrench, :fraction(1)) fails :spec_out_of_order
  expect guardband.widen_for_characterization(backward, wrench, each(1, 2)) fails :spec_out_of_order

  empty = Tolerance { unit: :mm }
  expect guardband.tighten(empty, wrench, :fraction(1)) fails :no_spec_limit
  expect guardband.widen_for_characterization(empty, wrench, each(1, 2)) fails :no_spec_limit
}

test "a band that nine places can't hold is rounded once, and inward" {
  // 8 µm is 0.000314960629… in, and three times that is 0.000944881889… in.
  expect bands(guardband.tighten(pin, micrometer, :fraction(1))) == (0.000314961, 0.000314961)
  expect bands(guardband.tighten(pin, micrometer, :fraction(3))) == (0.000944882, 0.000944882)
  expect bands(guardband.widen_for_characterization(pin, micrometer, 1))
    == (-0.00031496, -0.00031496)
}

test "an uncertainty that's too small to write in the tolerance's unit still gets a band" {
  rail = Tolerance { upper: 1, unit: :m }
  gauge = Gauge { uncertainty: 0.000000001, unit: :um }
  rule: Rule = each(:fraction(0.000000001), :fraction(1_000_000), :false_accept_risk(0.02))
  expect values(guardband.tighten(rail, gauge, rule)) == (none, 0.999999999)
  expect values(guardband.widen_for_characterization(rail, gauge, 1)) == (none, 1)
}

test "an uncertainty that's too large to write in the tolerance's unit is judged by its band" {
  largest = Measure.units(Int.max_value())
  worst = Gauge { uncertainty: largest, unit: :m }
  endless = Tolerance { lower: 0, unit: :um }
  expect values(guardband.tighten(endless, worst, :fraction(0))) == (0, none)
  expect values(guardband.tighten(endless, worst, :fraction(0.000001))) == (largest, none)
  expect values(guardband.widen_for_characterization(endless, worst, 0.000001)) == (-largest, none)
  expect guardband.widen_for_characterization(endless, worst, 1) fails :out_of_range

  rule: Rule = each(:fraction(1), :fraction(9_000_000_000), :false_accept_risk(0.02))
  expect guardband.tighten(endless, worst, rule) fails :out_of_range
  expect guardband.tighten(Tolerance { ..endless, upper: 1 }, worst, rule) fails :window_closed
}

test "a converted band can be the most negative Measure" {
  gauge = Gauge { uncertainty: Measure.units(1 << 62), unit: :mm }
  limits = guardband.widen_for_characterization(Tolerance { lower: 0, unit: :um }, gauge, 0.002)
  expect bands(limits) == (Measure.units(Int.min_value()), none)
}

type ReferenceBand = (Uncertainty, Unit, Unit, CoverageFactor, Risk, Measure, Int)

// `least` is the true band, worked out to 60 digits with mpmath and rounded up. `spare` is how many
// more steps it would take to be two parts in 10^12 under the target.
test "converting never makes a risk's band too narrow, or much too wide" {
  (uncertainty, gauge_unit, unit, coverage_factor, target, least, spare): ReferenceBand = each(
    (8, :um, :inch, 2, 0.02, 0.000323426, 0),
    (0.000000001, :thou, :mm, 0.000000001, 0.02, 0.052165223, 0),
    (0.000001, :um, :inch, 0.000000001, 0.000000000000000001, 0.344775211, 0),
    (1_000_000, :mm, :inch, 1.96, 0.000001, 95_480.963940682, 8),
    (9_000_000_000, :um, :thou, 2.576, 0.000000000000000001, 1_204_571_776.101641372, 31019),
    (7_000_000.000000001, :thou, :m, 3, 0.3, 31.079470387, 0),
  )

  gauge = Gauge { uncertainty, coverage_factor, unit: gauge_unit }
  limits = guardband.tighten(Tolerance { lower: 0, unit }, gauge, :false_accept_risk(target))
  expect limits.lower is some(limit) and least <= limit.band <= least + Measure.units(spare)
}

test "the same size gives the same risk's band in every unit" (steps: u16, target: Risk) {
  // Each step is 127 nm, which every unit holds exactly.
  (unit, units_per_step): (Unit?, Int) =
    each((:m, 127), (:mm, 127_000), (:um, 127_000_000), (:inch, 5000), (:thou, 5_000_000))
  gauge = Gauge { uncertainty: Measure.units(Int(steps) * units_per_step), unit }
  in_inches = Gauge { uncertainty: Measure.units(Int(steps) * 5000) }

  bore = Tolerance { lower: 1, upper: 5, unit: :inch }
  rule = Rule.false_accept_risk(target)
  expect guardband.tighten(bore, gauge, rule) == guardband.tighten(bore, in_inches, rule)
}
