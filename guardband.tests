// The two main calls, and how their limits judge a reading. Other subjects are in tests/.
import ./tests/helpers { bands, micrometer, shaft, unitless_gauge, values }

test "each limit moves inward by a fraction of the uncertainty" {
  limits = tighten(shaft, micrometer, :fraction(0.75))
  expect values(limits) == (9.956, 10.044)
  expect bands(limits) == (0.006, 0.006)
}

test "a fraction of zero, or a perfect gauge, leaves the spec limits" {
  expect values(tighten(shaft, micrometer, :fraction(0))) == (9.95, 10.05)
  expect values(tighten(shaft, Gauge { uncertainty: 0 }, :fraction(3))) == (9.95, 10.05)
}

test "a one-sided tolerance gets one limit" {
  flatness = Tolerance { upper: 0.05, unit: :mm }
  expect values(tighten(flatness, micrometer, :fraction(1))) == (none, 0.042)

  cold_start = Tolerance { lower: -40, unit: :other("°C") }
  expect values(tighten(cold_start, Gauge { uncertainty: 0.5 }, :fraction(1))) == (-39.5, none)
}

test "a band that needs more than nine places is rounded up" {
  limits = tighten(shaft, Gauge { uncertainty: 0.000000001 }, :fraction(0.01))
  expect values(limits) == (9.950000001, 10.049999999)
}

test "bands that meet or cross are refused" {
  expect tighten(shaft, Gauge { uncertainty: each(0.05, 0.06) }, :fraction(1)) fails :window_closed

  limits = tighten(shaft, Gauge { uncertainty: 0.049999999 }, :fraction(1))
  expect values(limits) == (9.999999999, 10.000000001)
}

test "a tolerance that makes no sense is refused" {
  expect tighten(Tolerance { unit: :mm }, micrometer, :fraction(1)) fails :no_spec_limit

  backward = Tolerance { lower: 10, upper: each(9, 10), unit: :mm }
  expect tighten(backward, micrometer, :fraction(0)) fails :spec_out_of_order
}

test "the largest numbers are handled, or refused for the right reason" {
  largest = Measure.units(Int.max_value())
  widest = Tolerance { lower: Measure.units(Int.min_value()), upper: largest, unit: :m }
  worst = Gauge { uncertainty: largest }
  expect values(tighten(widest, worst, :fraction(1))) == (-0.000000001, 0)
  expect tighten(widest, worst, :fraction(9_000_000_000)) fails :window_closed
  expect tighten(Tolerance { lower: 1, unit: :m }, worst, :fraction(1)) fails :out_of_range
}

// The bands in these tests were worked out to 60 digits with mpmath, and rounded up.
test "a target risk gives the band that the normal distribution calls for" {
  (target, band): (Risk, Measure) = each(
    (0.499, 0.000010027),
    (0.02, 0.008214996),
    (0.000001, 0.019013698),
    (0.000000000000000001, 0.035029162),
  )

  expect bands(tighten(shaft, micrometer, :false_accept_risk(target))) == (band, band)
}

test "a larger coverage factor means a smaller band for the same risk" {
  gauge = Gauge { uncertainty: 0.008, coverage_factor: 3 }
  expect bands(tighten(shaft, gauge, :false_accept_risk(0.02))) == (0.005476664, 0.005476664)
}

test "the coverage factor counts in a one-sided tolerance too" {
  (coverage_factor, band): (CoverageFactor, Measure) =
    each((1, 0.016429992), (1.96, 0.008382649), (3, 0.005476664))
  gauge = Gauge { uncertainty: 0.008, coverage_factor }
  rule = Rule.false_accept_risk(0.02)
  expect bands(tighten(Tolerance { lower: 1, unit: :mm }, gauge, rule)) == (band, none)
  expect bands(tighten(Tolerance { upper: 1, unit: :mm }, gauge, rule)) == (none, band)
}

type ReferenceBand = (Measure?, Uncertainty, CoverageFactor, Risk, Measure, Int)

// These bands are large enough to show an error in the twelfth digit of a risk. `least` is the true
// band, and `spare` is how many more steps it would take to be two parts in 10^12 under the target.
test "floating point never makes a band too narrow, or much too wide" {
  (width, uncertainty, coverage_factor, target, least, spare): ReferenceBand = each(
    (none, 1_000_000, 2, 0.499999, 1.253314138, 1253),
    (none, 1_000_000, 1, 0.02, 2_053_748.910631824, 826),
    (none, 1_000_000, 1.96, 0.000001, 2_425_216.484093316, 207),
    (none, 1_000_000, 2.576, 0.000000000000000001, 3_399_569.234775744, 87),
    (none, 1_000_000_000, 3, 0.000000000001, 2_344_827_941.767043977, 92962),
    (none, 1, 0.000001, 0.3, 524_400.512708041, 1726),
    (1_700_000, 1_000_000, 1, 0.4, 709_076.058406930, 12103),
    (2_330_000, 1_000_000, 2, 0.02, 1_136_954.330821170, 2892),
    (6_000_000, 1_000_000, 3, 0.000000000000000001, 2_919_557.072877083, 77),
    (9_000_000_000, 1_000_000_000, 1.96, 0.001, 1_576_649_135.799904869, 303053),
  )

  tolerance = Tolerance { lower: 0, upper: width, unit: :um }
  limits = tighten(tolerance, Gauge { uncertainty, coverage_factor }, :false_accept_risk(target))
  expect limits.lower is some(limit) and least <= limit.band <= least + Measure.units(spare)
}

test "in a narrow tolerance, the risk beyond the far limit counts too" {
  rule = Rule.false_accept_risk(0.02)
  one_sided = Tolerance { upper: 10.05, unit: :mm }
  expect bands(tighten(one_sided, Gauge { uncertainty: 0.04 }, rule)) == (none, 0.041074979)
  expect bands(tighten(shaft, Gauge { uncertainty: 0.04 }, rule)) == (0.041859559, 0.041859559)

  // Two one-sided bands would leave a window here, but even its middle is too risky.
  expect bands(tighten(one_sided, Gauge { uncertainty: 0.043 }, rule)) == (none, 0.044155602)
  expect tighten(shaft, Gauge { uncertainty: 0.043 }, rule) fails :window_closed
}

test "a perfect gauge needs no band for any risk" {
  expect bands(tighten(shaft, Gauge { uncertainty: 0 }, :false_accept_risk(0.000001))) == (0, 0)
}

test "a risk's band that's too large for a Measure is refused" {
  gauge = Gauge { uncertainty: 9_000_000_000, coverage_factor: 0.000000001 }
  rule = Rule.false_accept_risk(0.02)
  expect tighten(Tolerance { lower: 0, unit: :m }, gauge, rule) fails :out_of_range
  expect tighten(shaft, gauge, rule) fails :window_closed
}

test "a stricter risk never gives a smaller band" (uncertainty: u32, a: Risk, b: Risk) {
  gauge = Gauge { uncertainty: Measure.units(uncertainty) }
  tolerance = Tolerance { lower: 0, upper: 100, unit: :mm }
  strict = tighten(tolerance, gauge, :false_accept_risk(min(a, b)))
  lenient = tighten(tolerance, gauge, :false_accept_risk(max(a, b)))
  expect strict.lower is some(narrow) and lenient.lower is some(wide) and narrow.band >= wide.band
}

test "the marked call moves each limit outward, and flags it" {
  limits = widen_for_characterization(shaft, micrometer, 0.5)
  expect values(limits) == (9.946, 10.054)
  expect bands(limits) == (-0.004, -0.004)
  expect limits.lower?.is_characterization == true and limits.upper?.is_characterization == true
  expect not tighten(shaft, micrometer, :fraction(0.5)).is_characterization()
}

test "widening is rounded down, and a limit that doesn't move is still flagged" {
  flatness = Tolerance { upper: 0.05, unit: :mm }
  limits = widen_for_characterization(flatness, Gauge { uncertainty: 0.000000001 }, 0.99)
  expect values(limits) == (none, 0.05) and limits.is_characterization()
}

test "widening doesn't rescue a tolerance that's out of order" {
  backward = Tolerance { lower: 10.001, upper: 10, unit: :mm }
  expect widen_for_characterization(backward, micrometer, 1) fails :spec_out_of_order
}

test "widening goes up to one uncertainty, and tightening goes further" {
  limits = widen_for_characterization(shaft, micrometer, 1)
  expect values(limits) == (9.942, 10.058)
  expect limits.lower?.is_characterization == true and limits.upper?.is_characterization == true
  expect values(tighten(shaft, micrometer, :fraction(3))) == (9.974, 10.026)
}

test "widening by a fraction above 1 is refused, whatever the uncertainty" {
  gauge = Gauge { uncertainty: each(0.008, 0, 9_000_000_000) }
  fraction: Fraction = each(1.000000001, 50, 9_000_000_000)
  expect widen_for_characterization(shaft, gauge, fraction) fails :too_far_outside
}

test "a tolerance that makes no sense is refused for that, and not for its fraction" {
  backward = Tolerance { lower: 10.05, upper: 9.95, unit: :mm }
  expect widen_for_characterization(backward, micrometer, 50) fails :spec_out_of_order
  expect widen_for_characterization(Tolerance { unit: :mm }, micrometer, 50) fails :no_spec_limit
}

test "a reading at an accept limit passes, and one in the band doesn't" {
  limits = tighten(shaft, micrometer, :fraction(1))
  expect limits.judge(each(9.958, 10, 10.042)) == :accept
  expect limits.judge(each(9.9, 9.957999999, 10.042000001, 10.05)) == :reject
}

test "characterization limits flag every reading that they pass" {
  limits = widen_for_characterization(shaft, micrometer, 1)
  expect limits.judge(each(9.942, 10, 10.058)) == :accept_for_characterization
  expect limits.judge(each(9.941999999, 10.058000001)) == :reject
}

test "each refusal says its cause in words" {
  (refusal, words): (Refusal, Str) = each(
    (:no_spec_limit, "the tolerance has neither a lower nor an upper limit"),
    (:spec_out_of_order, "the spec limits are out of order, or don't agree with an end at zero"),
    (:window_closed, "no window is left between the accept limits"),
    (:out_of_range, "a limit or a band is too large, so use a larger unit"),
    (:not_a_length, "only units of length can be converted"),
    (
      :too_far_outside,
      "limits can be widened by one uncertainty at most, which is a fraction of 1",
    ),
  )

  expect "{refusal}" == words
}
