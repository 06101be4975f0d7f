// Tolerances that end at zero, such as flatness, with only the names that an importer sees.
import guardband { Characteristic, Gauge, Measure, PartVerdict, Plan, Reading, Rule, Tolerance }
import ./helpers { micrometer, unitless_gauge }

fn at_most(upper: Measure) -> Tolerance { Tolerance { upper, unit: :mm, ends_at_zero: true } }

test "zero gets no band and no line, and only a reading below it is rejected" {
  limits = guardband.tighten(at_most(0.05), micrometer, :fraction(1))
  expect "{limits}" == "upper limit 0.042 mm (spec 0.05, band 0.008)"
  expect limits.judge(each(0, 0.003, 0.042)) == :accept
  expect limits.judge(each(0.043, -0.001, -0.000000001)) == :reject
}

test "zero has no row in JSON or CSV" {
  limits = guardband.tighten(at_most(0.05), micrometer, :fraction(1))
  endless = guardband.tighten(Tolerance { upper: 0.05, unit: :mm }, micrometer, :fraction(1))
  expect limits.to_json() == endless.to_json() and limits.to_csv() == endless.to_csv()
  expect limits != endless
}

test "a band that reaches zero closes the window" {
  useless = Gauge { uncertainty: each(0.5, 0.05) }
  expect guardband.tighten(at_most(0.05), useless, :fraction(1)) fails :window_closed

  limits = guardband.tighten(at_most(0.05), Gauge { uncertainty: 0.049999999 }, :fraction(1))
  expect limits.upper?.value == 0.000000001
}

test "a tolerance that doesn't end at zero may have a limit and readings below it" {
  endless = Tolerance { upper: 0.05, unit: :mm }
  limits = guardband.tighten(endless, Gauge { uncertainty: 0.5 }, :fraction(1))
  expect limits.upper?.value == -0.45 and limits.judge(-1) == :accept
}

test "a target risk is worked out with no regard to the zero" {
  rule = Rule.false_accept_risk(0.02)
  limits = guardband.tighten(at_most(0.01), micrometer, rule)
  expect (limits.upper?.value, limits.upper?.band) == (0.001785004, 0.008214996)
  expect guardband.tighten(at_most(each(0.008, 0.008214996)), micrometer, rule) fails :window_closed
}

test "a band that's too large for a Measure closes the window too" {
  gauge = Gauge { uncertainty: 9_000_000_000, coverage_factor: 0.000000001 }
  rule: Rule = each(:fraction(9_000_000_000), :false_accept_risk(0.02))
  tolerance = at_most(each(0.05, Measure.units(Int.max_value())))
  expect guardband.tighten(tolerance, gauge, rule) fails :window_closed
}

test "rounding a limit to zero closes the window" {
  limits = guardband.tighten(at_most(0.005), Gauge { uncertainty: 0.0045 }, :fraction(1))
  expect limits.upper?.value == 0.0005 and limits.rounded_to(0.0005) == limits
  expect limits.rounded_to(0.001) fails :window_closed

  inches = limits.in_unit(:inch)
  expect inches.upper?.value == 0.000019685 and inches.judge(-0.000000001) == :reject
  expect inches.rounded_to(0.0001) fails :window_closed
}

test "converting a limit to zero closes the window, whether or not its spec limit goes too" {
  tolerance = at_most(each(0.0000009, 0.000001))
  limits = guardband.tighten(tolerance, Gauge { uncertainty: 0.0000001 }, :fraction(1))
  expect limits.in_unit(:m) fails :window_closed
}

test "the marked call doesn't move the zero" {
  limits = guardband.widen_for_characterization(at_most(0.005), micrometer, 0.5)
  expect "{limits}" == "upper limit 0.009 mm (spec 0.005, band -0.004) [CHARACTERIZATION ONLY]"
  expect limits.judge(each(0, 0.009)) == :accept_for_characterization
  expect limits.judge(each(0.01, -0.001)) == :reject
  expect limits.rounded_to(0.01) fails :window_closed
}

test "an inspection by widened limits passes readings from zero to the limit, and is marked" {
  limits = guardband.widen_for_characterization(at_most(0.05), micrometer, 1)
  expect limits.upper?.value == 0.058

  (value, printed, verdict): (Measure, Str, PartVerdict) = each(
    (0, "0", :accept_for_characterization),
    (58, "58", :accept_for_characterization),
    (58.001, "58.001", :reject),
    (-0.001, "-0.001", :reject),
  )

  plan = Plan.new([Characteristic { name: "flatness", limits }])
  inspection = plan.inspect("SN-1", [Reading { name: "flatness", value, unit: :um }])
  expect inspection.verdict == verdict
  expect "{inspection}" == """
    part SN-1: {verdict.name} [CHARACTERIZATION ONLY]
    flatness: {printed} um {verdict.name} [CHARACTERIZATION ONLY]
    """
}

test "converting a widened limit's spec limit to zero is refused" {
  tolerance = Tolerance { upper: 0.0001, unit: :um, ends_at_zero: true }
  limits = guardband.widen_for_characterization(tolerance, unitless_gauge, 1)
  expect limits.upper?.value == 0.0081
  expect limits.in_unit(:m) fails :spec_out_of_order
}

test "an upper limit that isn't above zero, or any lower limit, is out of order" {
  tolerance = each(
    at_most(0),
    at_most(-1),
    Tolerance { ..at_most(0.05), lower: 0 },
    Tolerance { ..at_most(0.05), lower: 0.01 },
    Tolerance { lower: 0.01, unit: :mm, ends_at_zero: true },
  )

  rule: Rule = each(:fraction(1), :false_accept_risk(0.02))
  expect guardband.tighten(tolerance, micrometer, rule) fails :spec_out_of_order
  expect guardband.widen_for_characterization(
    tolerance,
    micrometer,
    each(1, 50),
  ) fails :spec_out_of_order
}

test "an end at zero isn't a spec limit" {
  tolerance = Tolerance { unit: :mm, ends_at_zero: true }
  expect guardband.tighten(tolerance, micrometer, :fraction(1)) fails :no_spec_limit
  expect guardband.widen_for_characterization(
    tolerance,
    micrometer,
    each(1, 50),
  ) fails :no_spec_limit
}
