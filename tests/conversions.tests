// Rounding limits and converting their unit, with only the names that an importer sees.
import guardband { Gauge, Measure, Resolution, Tolerance, Unit }
import ./helpers { bands, micrometer, shaft, unitless_gauge, values }

test "rounding to a resolution moves each limit inward, and adds to its band" {
  limits = guardband.tighten(shaft, micrometer, :false_accept_risk(0.02)).rounded_to(0.001)
  expect values(limits) == (9.959, 10.041) and bands(limits) == (0.009, 0.009)
  expect limits.rounded_to(0.001) == limits
}

test "negative limits are rounded inward too" {
  freezer = Tolerance { lower: -25, upper: -15, unit: :other("°C") }
  limits = guardband.tighten(freezer, Gauge { uncertainty: 0.6 }, :fraction(1))
  expect values(limits.rounded_to(0.5)) == (-24, -16)
}

test "rounding that closes the window, or goes out of range, is refused" {
  expect guardband.tighten(shaft, micrometer, :fraction(1))
    .rounded_to(each(0.1, 3)) fails :window_closed

  huge =
    guardband.tighten(Tolerance { lower: 9_000_000_000, unit: :m }, unitless_gauge, :fraction(1))
  expect huge.rounded_to(1_000_000_000) fails :out_of_range
}

test "a coarse gauge gets limits if it can show two readings in the window" {
  limits =
    guardband.tighten(Tolerance { lower: 10, upper: 20, unit: :um }, unitless_gauge, :fraction(1))
  (resolution, lower, upper): (Resolution, Measure, Measure) =
    each((1, 11, 19), (2, 12, 18), (2.5, 12.5, 17.5), (6, 12, 18))
  expect values(limits.rounded_to(resolution)) == (lower, upper)
  expect limits.rounded_to(5) fails :window_closed
}

test "a widened limit keeps its flag, even if rounding takes it back to the spec limit" {
  limits = guardband.widen_for_characterization(shaft, micrometer, 1).rounded_to(0.01)
  expect values(limits) == (9.95, 10.05) and limits.is_characterization()
}

test "rounding changes no verdict on a reading that the gauge can show" (thousandths: u8) {
  exact = guardband.tighten(shaft, micrometer, :false_accept_risk(0.02))
  reading = Measure.units(9_900_000_000 + Int(thousandths) * 1_000_000)
  expect exact.rounded_to(0.001).judge(reading) == exact.judge(reading)
}

test "each unit of length has its standard size" {
  inch = guardband.tighten(Tolerance { upper: 1, unit: :inch }, unitless_gauge, :fraction(0))
  (unit, size): (Unit, Measure) = each((:m, 0.0254), (:mm, 25.4), (:um, 25_400), (:thou, 1000))
  expect values(inch.in_unit(unit)) == (none, size)
  expect inch.in_unit(unit).in_unit(:inch) == inch
}

test "a conversion that isn't exact rounds inward" {
  // 9.958 mm is 0.3920472440… in, and 10.042 mm is 0.3953543307… in.
  limits = guardband.tighten(shaft, micrometer, :fraction(1)).in_unit(:inch)
  expect values(limits) == (0.392047245, 0.39535433) and limits.unit == :inch
  expect values(limits.in_unit(:mm)) == (9.958000023, 10.041999982)
}

test "converting there and back shows the drawing's spec limits, and the whole band" {
  bore = Tolerance { lower: 11.98, upper: 12.02, unit: :mm }
  limits =
    guardband.tighten(bore, Gauge { uncertainty: 0.005 }, :fraction(1)).in_unit(:inch).in_unit(:mm)
  expect (limits.lower?.spec_limit, limits.upper?.spec_limit) == (11.98, 12.02)
  expect values(limits) == (11.985000008, 12.014999998)
  expect bands(limits) == (0.005000008, 0.005000002)
}

test "limits can be converted and then rounded, unless that closes the window" {
  limits = guardband.tighten(shaft, micrometer, :fraction(1)).in_unit(:thou)
  expect "{limits.rounded_to(0.5)}" == """
    lower limit 392.5 thou (spec 391.732283465, band 0.767716535)
    upper limit 395 thou (spec 395.669291338, band 0.669291338)
    """

  expect limits.rounded_to(5) fails :window_closed
}

test "a widened limit keeps its flag in another unit" {
  limits = guardband.widen_for_characterization(shaft, micrometer, 1).in_unit(:um)
  expect values(limits) == (9942, 10_058) and bands(limits) == (-8, -8)
  expect limits.is_characterization()
}

test "only lengths are converted" {
  torque =
    guardband.tighten(Tolerance { lower: 20, unit: :other("N·m") }, unitless_gauge, :fraction(1))
  expect torque.in_unit(each(:mm, :other("lbf·ft"))) fails :not_a_length
  expect torque.in_unit(:other("N·m")) == torque
  expect guardband.tighten(shaft, micrometer, :fraction(1))
    .in_unit(:other("N·m")) fails :not_a_length
}

test "a conversion that closes the window, or goes out of range, is refused" {
  tiny = guardband.tighten(
    Tolerance { lower: 0.0001, upper: 0.0002, unit: :um },
    unitless_gauge,
    :fraction(0),
  )
  expect tiny.in_unit(:m) fails :window_closed

  long = guardband.tighten(Tolerance { upper: 10_000, unit: :m }, unitless_gauge, :fraction(0))
  expect long.in_unit(:um) fails :out_of_range
}

test "a conversion that would make the spec limits meet or cross is refused" {
  tiny = Tolerance { lower: 0.0001, upper: each(0.0002, 0.001), unit: :um }
  expect guardband.widen_for_characterization(tiny, unitless_gauge, 1)
    .in_unit(:m) fails :spec_out_of_order

  enough = guardband.widen_for_characterization(
    Tolerance { ..tiny, upper: 0.002 },
    unitless_gauge,
    1,
  ).in_unit(:m)
  expect (enough.lower?.spec_limit, enough.upper?.spec_limit) == (0.000000001, 0.000000002)
}
