import ./tests/helpers { bands, micrometer, shaft, unitless_gauge, values }

test "each limit moves inward by a fraction of the uncertainty" {
  limits = tighten(shaft, micrometer, :fraction(0.75))
  expect values(limits) == (9.956, 10.044)
  expect bands(limits) == (0.006, 0.006)
}

test "a fraction of zero, or a perfect gauge, leaves the spec limits" {
  expect values(tighten(shaft, micrometer, :fraction(0))) == (9.95, 10.05)
  expect values(tighten(shaft, Gauge { uncertainty: 0 }, :fraction(3))) == (9.95, 10.05)
}

test "a one-sided tolerance gets one limit" {
  flatness = Tolerance { upper: 0.05, unit: :mm }
  expect values(tighten(flatness, micrometer, :fraction(1))) == (none, 0.042)

  cold_start = Tolerance { lower: -40, unit: :other("°C") }
  expect values(tighten(cold_start, Gauge { uncertainty: 0.5 }, :fraction(1))) == (-39.5, none)
}

test "a band that needs more than nine places is rounded up" {
  limits = tighten(shaft, Gauge { uncertainty: 0.000000001 }, :fraction(0.01))
  expect values(limits) == (9.950000001, 10.049999999)
}

test "bands that meet or cross are refused" {
  expect tighten(shaft, Gauge { uncertainty: each(0.05, 0.06) }, :fraction(1)) fails :window_closed

  limits = tighten(shaft, Gauge { uncertainty: 0.049999999 }, :fraction(1))
  expect values(limits) == (9.999999999, 10.000000001)
}

test "a tolerance that makes no sense is refused" {
  expect tighten(Tolerance { unit: :mm }, micrometer, :fraction(1)) fails :no_spec_limit

  backward = Tolerance { lower: 10, upper: each(9, 10), unit: :mm }
  expect tighten(backward, micrometer, :fraction(0)) fails :spec_out_of_order
}

test "the largest numbers are handled, or refused for the right reason" {
  largest = Measure.units(Int.max_value())
  widest = Tolerance { lower: Measure.units(Int.min_value()), upper: largest, unit: :m }
  worst = Gauge { uncertainty: largest }
  expect values(tighten(widest, worst, :fraction(1))) == (-0.000000001, 0)
  expect tighten(widest, worst, :fraction(9_000_000_000)) fails :window_closed
  expect tighten(Tolerance { lower: 1, unit: :m }, worst, :fraction(1)) fails :out_of_range
}

// The bands in these tests were worked out to 60 digits with mpmath, and rounded up.
test "a target risk gives the band that the normal distribution calls for" {
  (target, band): (Risk, Measure) = each(
    (0.499, 0.000010027),
    (0.02, 0.008214996),
    (0.000001, 0.019013698),
    (0.000000000000000001, 0.035029162),
  )

  expect bands(tighten(shaft, micrometer, :false_accept_risk(target))) == (band, band)
}

test "a larger coverage factor means a smaller band for the same risk" {
  gauge = Gauge { uncertainty: 0.008, coverage_factor: 3 }
  expect bands(tighten(shaft, gauge, :false_accept_risk(0.02))) == (0.005476664, 0.005476664)
}

test "the coverage factor counts in a one-sided tolerance too" {
  (coverage_factor, band): (CoverageFactor, Measure) =
    each((1, 0.016429992), (1.96, 0.008382649), (3, 0.005476664))
  gauge = Gauge { uncertainty: 0.008, coverage_factor }
  rule = Rule.false_accept_risk(0.02)
  expect bands(tighten(Tolerance { lower: 1, unit: :mm }, gauge, rule)) == (band, none)
  expect bands(tighten(Tolerance { upper: 1, unit: :mm }, gauge, rule)) == (none, band)
}

type ReferenceBand = (Measure?, Uncertainty, CoverageFactor, Risk, Measure, Int)

// These bands are large enough to show an error in the twelfth digit of a risk. `least` is the true
// band, and `spare` is how many more steps it would take to be two parts in 10^12 under the target.
test "floating point never makes a band too narrow, or much too wide" {
  (width, uncertainty, coverage_factor, target, least, spare): ReferenceBand = each(
    (none, 1_000_000, 2, 0.499999, 1.253314138, 1253),
    (none, 1_000_000, 1, 0.02, 2_053_748.910631824, 826),
    (none, 1_000_000, 1.96, 0.000001, 2_425_216.484093316, 207),
    (none, 1_000_000, 2.576, 0.000000000000000001, 3_399_569.234775744, 87),
    (none, 1_000_000_000, 3, 0.000000000001, 2_344_827_941.767043977, 92962),
    (none, 1, 0.000001, 0.3, 524_400.512708041, 1726),
    (1_700_000, 1_000_000, 1, 0.4, 709_076.058406930, 12103),
    (2_330_000, 1_000_000, 2, 0.02, 1_136_954.330821170, 2892),
    (6_000_000, 1_000_000, 3, 0.000000000000000001, 2_919_557.072877083, 77),
    (9_000_000_000, 1_000_000_000, 1.96, 0.001, 1_576_649_135.799904869, 303053),
  )

  tolerance = Tolerance { lower: 0, upper: width, unit: :um }
  limits = tighten(tolerance, Gauge { uncertainty, coverage_factor }, :false_accept_risk(target))
  expect limits.lower is some(limit) and least <= limit.band <= least + Measure.units(spare)
}

test "in a narrow tolerance, the risk beyond the far limit counts too" {
  rule = Rule.false_accept_risk(0.02)
  one_sided = Tolerance { upper: 10.05, unit: :mm }
  expect bands(tighten(one_sided, Gauge { uncertainty: 0.04 }, rule)) == (none, 0.041074979)
  expect bands(tighten(shaft, Gauge { uncertainty: 0.04 }, rule)) == (0.041859559, 0.041859559)

  // Two one-sided bands would leave a window here, but even its middle is too risky.
  expect bands(tighten(one_sided, Gauge { uncertainty: 0.043 }, rule)) == (none, 0.044155602)
  expect tighten(shaft, Gauge { uncertainty: 0.043 }, rule) fails :window_closed
}

test "a perfect gauge needs no band for any risk" {
  expect bands(tighten(shaft, Gauge { uncertainty: 0 }, :false_accept_risk(0.000001))) == (0, 0)
}

test "a risk's band that's too large for a Measure is refused" {
  gauge = Gauge { uncertainty: 9_000_000_000, coverage_factor: 0.000000001 }
  rule = Rule.false_accept_risk(0.02)
  expect tighten(Tolerance { lower: 0, unit: :m }, gauge, rule) fails :out_of_range
  expect tighten(shaft, gauge, rule) fails :window_closed
}

test "a stricter risk never gives a smaller band" (uncertainty: u32, a: Risk, b: Risk) {
  gauge = Gauge { uncertainty: Measure.units(uncertainty) }
  tolerance = Tolerance { lower: 0, upper: 100, unit: :mm }
  strict = tighten(tolerance, gauge, :false_accept_risk(min(a, b)))
  lenient = tighten(tolerance, gauge, :false_accept_risk(max(a, b)))
  expect strict.lower is some(narrow) and lenient.lower is some(wide) and narrow.band >= wide.band
}

test "the marked call moves each limit outward, and flags it" {
  limits = widen_for_characterization(shaft, micrometer, 0.5)
  expect values(limits) == (9.946, 10.054)
  expect bands(limits) == (-0.004, -0.004)
  expect limits.lower?.is_characterization == true and limits.upper?.is_characterization == true
  expect not tighten(shaft, micrometer, :fraction(0.5)).is_characterization()
}

test "widening is rounded down, and a limit that doesn't move is still flagged" {
  flatness = Tolerance { upper: 0.05, unit: :mm }
  limits = widen_for_characterization(flatness, Gauge { uncertainty: 0.000000001 }, 0.99)
  expect values(limits) == (none, 0.05) and limits.is_characterization()
}

test "widening doesn't rescue a tolerance that's out of order" {
  backward = Tolerance { lower: 10.001, upper: 10, unit: :mm }
  expect widen_for_characterization(backward, micrometer, 1) fails :spec_out_of_order
}

test "widening goes up to one uncertainty, and tightening goes further" {
  limits = widen_for_characterization(shaft, micrometer, 1)
  expect values(limits) == (9.942, 10.058)
  expect limits.lower?.is_characterization == true and limits.upper?.is_characterization == true
  expect values(tighten(shaft, micrometer, :fraction(3))) == (9.974, 10.026)
}

test "widening by a fraction above 1 is refused, whatever the uncertainty" {
  gauge = Gauge { uncertainty: each(0.008, 0, 9_000_000_000) }
  fraction: Fraction = each(1.000000001, 50, 9_000_000_000)
  expect widen_for_characterization(shaft, gauge, fraction) fails :too_far_outside
}

test "a tolerance that makes no sense is refused for that, and not for its fraction" {
  backward = Tolerance { lower: 10.05, upper: 9.95, unit: :mm }
  expect widen_for_characterization(backward, micrometer, 50) fails :spec_out_of_order
  expect widen_for_characterization(Tolerance { unit: :mm }, micrometer, 50) fails :no_spec_limit
}

test "a reading at an accept limit passes, and one in the band doesn't" {
  limits = tighten(shaft, micrometer, :fraction(1))
  expect limits.judge(each(9.958, 10, 10.042)) == :accept
  expect limits.judge(each(9.9, 9.957999999, 10.042000001, 10.05)) == :reject
}

test "characterization limits flag every reading that they pass" {
  limits = widen_for_characterization(shaft, micrometer, 1)
  expect limits.judge(each(9.942, 10, 10.058)) == :accept_for_characterization
  expect limits.judge(each(9.941999999, 10.058000001)) == :reject
}

test "rounding to a resolution moves each limit inward, and adds to its band" {
  limits = tighten(shaft, micrometer, :false_accept_risk(0.02)).rounded_to(0.001)
  expect values(limits) == (9.959, 10.041) and bands(limits) == (0.009, 0.009)
  expect limits.rounded_to(0.001) == limits
}

test "negative limits are rounded inward too" {
  freezer = Tolerance { lower: -25, upper: -15, unit: :other("°C") }
  limits = tighten(freezer, Gauge { uncertainty: 0.6 }, :fraction(1))
  expect values(limits.rounded_to(0.5)) == (-24, -16)
}

test "rounding that closes the window, or goes out of range, is refused" {
  expect tighten(shaft, micrometer, :fraction(1)).rounded_to(each(0.1, 3)) fails :window_closed

  huge = tighten(Tolerance { lower: 9_000_000_000, unit: :m }, unitless_gauge, :fraction(1))
  expect huge.rounded_to(1_000_000_000) fails :out_of_range
}

test "a coarse gauge gets limits if it can show two readings in the window" {
  limits = tighten(Tolerance { lower: 10, upper: 20, unit: :um }, unitless_gauge, :fraction(1))
  (resolution, lower, upper): (Resolution, Measure, Measure) =
    each((1, 11, 19), (2, 12, 18), (2.5, 12.5, 17.5), (6, 12, 18))
  expect values(limits.rounded_to(resolution)) == (lower, upper)
  expect limits.rounded_to(5) fails :window_closed
}

test "a widened limit keeps its flag, even if rounding takes it back to the spec limit" {
  limits = widen_for_characterization(shaft, micrometer, 1).rounded_to(0.01)
  expect values(limits) == (9.95, 10.05) and limits.is_characterization()
}

test "rounding changes no verdict on a reading that the gauge can show" (thousandths: u8) {
  exact = tighten(shaft, micrometer, :false_accept_risk(0.02))
  reading = Measure.units(9_900_000_000 + Int(thousandths) * 1_000_000)
  expect exact.rounded_to(0.001).judge(reading) == exact.judge(reading)
}

test "each unit of length has its standard size" {
  inch = tighten(Tolerance { upper: 1, unit: :inch }, unitless_gauge, :fraction(0))
  (unit, size): (Unit, Measure) = each((:m, 0.0254), (:mm, 25.4), (:um, 25_400), (:thou, 1000))
  expect values(inch.in_unit(unit)) == (none, size)
  expect inch.in_unit(unit).in_unit(:inch) == inch
}

test "a conversion that isn't exact rounds inward" {
  // 9.958 mm is 0.3920472440… in, and 10.042 mm is 0.3953543307… in.
  limits = tighten(shaft, micrometer, :fraction(1)).in_unit(:inch)
  expect values(limits) == (0.392047245, 0.39535433) and limits.unit == :inch
  expect values(limits.in_unit(:mm)) == (9.958000023, 10.041999982)
}

test "converting there and back shows the drawing's spec limits, and the whole band" {
  bore = Tolerance { lower: 11.98, upper: 12.02, unit: :mm }
  limits = tighten(bore, Gauge { uncertainty: 0.005 }, :fraction(1)).in_unit(:inch).in_unit(:mm)
  expect (limits.lower?.spec_limit, limits.upper?.spec_limit) == (11.98, 12.02)
  expect values(limits) == (11.985000008, 12.014999998)
  expect bands(limits) == (0.005000008, 0.005000002)
}

test "a widened limit keeps its flag in another unit" {
  limits = widen_for_characterization(shaft, micrometer, 1).in_unit(:um)
  expect values(limits) == (9942, 10_058) and bands(limits) == (-8, -8)
  expect limits.is_characterization()
}

test "only lengths are converted" {
  torque = tighten(Tolerance { lower: 20, unit: :other("N·m") }, unitless_gauge, :fraction(1))
  expect torque.in_unit(each(:mm, :other("lbf·ft"))) fails :not_a_length
  expect torque.in_unit(:other("N·m")) == torque
  expect tighten(shaft, micrometer, :fraction(1)).in_unit(:other("N·m")) fails :not_a_length
}

test "a conversion that closes the window, or goes out of range, is refused" {
  tiny =
    tighten(Tolerance { lower: 0.0001, upper: 0.0002, unit: :um }, unitless_gauge, :fraction(0))
  expect tiny.in_unit(:m) fails :window_closed

  long = tighten(Tolerance { upper: 10_000, unit: :m }, unitless_gauge, :fraction(0))
  expect long.in_unit(:um) fails :out_of_range
}

test "a conversion that would make the spec limits meet or cross is refused" {
  tiny = Tolerance { lower: 0.0001, upper: each(0.0002, 0.001), unit: :um }
  expect widen_for_characterization(tiny, unitless_gauge, 1).in_unit(:m) fails :spec_out_of_order

  enough =
    widen_for_characterization(Tolerance { ..tiny, upper: 0.002 }, unitless_gauge, 1).in_unit(:m)
  expect (enough.lower?.spec_limit, enough.upper?.spec_limit) == (0.000000001, 0.000000002)
}

test "the text report has a line for each limit" {
  expect "{tighten(shaft, micrometer, :fraction(1))}" == """
    lower limit 9.958 mm (spec 9.95, band 0.008)
    upper limit 10.042 mm (spec 10.05, band 0.008)
    """

  torque =
    tighten(Tolerance { lower: 20, unit: :other("N·m") }, Gauge { uncertainty: 10 }, :fraction(1))
  expect "{torque}" == "lower limit 30 N·m (spec 20, band 10)"
  expect torque.lower is some(limit) and "{limit}" == "30"
}

test "each widened limit is marked in text, even when it's printed alone" {
  limits = widen_for_characterization(shaft, micrometer, 1)
  expect "{limits}" == """
    lower limit 9.942 mm (spec 9.95, band -0.008) [CHARACTERIZATION ONLY]
    upper limit 10.058 mm (spec 10.05, band -0.008) [CHARACTERIZATION ONLY]
    """

  expect limits.upper is some(limit) and "{limit}" == "10.058 [CHARACTERIZATION ONLY]"
}

test "each unit is written under its own name" {
  (unit, name): (Unit, Str) =
    each((:m, "m"), (:mm, "mm"), (:um, "um"), (:inch, "in"), (:thou, "thou"), (:other("kg"), "kg"))
  expect "{unit}" == name
}

test "a number in a report reads back exactly" (measure: Measure) {
  expect Measure.read(shortest(measure)) == measure
}

test "a unit's name can't push the mark onto another line, or hide it" {
  expect UnitName.of(each("mm\n", "mm\r", "mm\u{1b}[8m", "mm\u{202e}", "mm\u{2028}")) is none
}

test "JSON gives each limit's mode" {
  flatness = Tolerance { upper: 0.05, unit: :inch }
  expect tighten(flatness, unitless_gauge, :fraction(1)).to_json()
    == `[{"side":"upper","value":0.042000000,"spec_limit":0.050000000,"band":0.008000000,`
      + `"unit":"in","mode":"production"}]`
  expect widen_for_characterization(flatness, unitless_gauge, 1).to_json()
    == `[{"side":"upper","value":0.058000000,"spec_limit":0.050000000,"band":-0.008000000,`
      + `"unit":"in","mode":"characterization"}]`
}

test "CSV gives each limit's mode" {
  expect tighten(shaft, micrometer, :fraction(1)).to_csv().lines() == [
    "side,value,spec_limit,band,unit,mode",
    "lower,9.958,9.95,0.008,mm,production",
    "upper,10.042,10.05,0.008,mm,production",
  ]

  // The writer quotes a row that has a minus sign, so these are compared as cells.
  expect csv.rows(widen_for_characterization(shaft, micrometer, 1).to_csv(), ',') == [
    ["side", "value", "spec_limit", "band", "unit", "mode"],
    ["lower", "9.942", "9.95", "-0.008", "mm", "characterization"],
    ["upper", "10.058", "10.05", "-0.008", "mm", "characterization"],
  ]
}

test "CSV starts with the byte order mark that Excel needs to show a unit such as N·m" {
  torque = tighten(Tolerance { upper: 20, unit: :other("N·m") }, unitless_gauge, :fraction(1))
  expect torque.to_csv()
    == "\u{feff}side,value,spec_limit,band,unit,mode\r\nupper,19.992,20,0.008,N·m,production\r\n"
}

test "a unit's name can't shift a CSV row's cells, or run as a formula" {
  tolerance = Tolerance { upper: 1, unit: :other(`=A1,"production"`) }
  rows = csv.rows(widen_for_characterization(tolerance, unitless_gauge, 1).to_csv(), ',')
  expect rows[1] == ["upper", "1.008", "1", "-0.008", `'=A1,"production"`, "characterization"]
}

test "a limit that's alone has its flag in every report, in every unit" {
  unit: Unit = each(:m, :mm, :um, :inch, :thou, :other("N·m"), :other(""), :other("production"))
  tolerance = each(Tolerance { lower: 1, unit }, Tolerance { upper: 1, unit })
  is_widened = each(false, true)
  limits = if is_widened {
    widen_for_characterization(tolerance, unitless_gauge, 1)
  } else {
    tighten(tolerance, unitless_gauge, :fraction(1))
  }

  mode = if is_widened { "characterization" } else { "production" }
  expect "{limits}".lines().map(line => line.ends_with(" [CHARACTERIZATION ONLY]")) == [is_widened]
  expect csv.rows(limits.to_csv(), ',').map(row => row[5]) == ["mode", mode]
  expect limits.to_json().ends_with(`"mode":"` + mode + `"}]`)
}

type Conversion = rounded_to(u16) | in_unit(Unit)

fn Conversion.apply(self, limits: Limits) -> Limits {
  match self {
    :rounded_to(step) => limits.rounded_to(Measure.units(Int(step) + 1))
    :in_unit(unit) => limits.in_unit(unit)
  }
}

test "after any conversions, every report flags the limits just if they were widened" (
  unit: Unit,
  is_widened: Bool,
  conversions: List<Conversion>,
) {
  tolerance = Tolerance { lower: -1, upper: 2, unit }
  var limits = if is_widened {
    widen_for_characterization(tolerance, unitless_gauge, 1)
  } else {
    tighten(tolerance, unitless_gauge, :fraction(1))
  }

  // A conversion that's refused leaves the caller with the limits that it had.
  for conversion in conversions {
    limits = conversion.apply(limits) catch _ { continue }
  }

  mode = if is_widened { "characterization" } else { "production" }
  expect "{limits}".lines().map(line => line.ends_with(" [CHARACTERIZATION ONLY]"))
    == [is_widened, is_widened]
  expect csv.rows(limits.to_csv(), ',').map(row => row[5]) == ["mode", mode, mode]

  report = json.parse(limits.to_json())
  expect report.root().item(each(0, 1)).at("mode").text() == mode
}
