import math { tau }
import ./guardband { CoverageFactor, Gauge, Measure, Risk, Tolerance }

// The chance that a standard normal value is above z, by Simpson's rule on the density. Up to
// z = 10 it's good to about one part in 10^9, and it doesn't use erfc.
fn integrated_tail(z: F64) -> F64 {
  steps = 4000
  step = 9.0 / F64(steps)
  var sum = 0.0
  for i in 0..=steps {
    weight = if i == 0 or i == steps { 1.0 } else if i % 2 == 1 { 4.0 } else { 2.0 }
    sum += weight * (-(z + F64(i) * step).powi(2) / 2.0).exp()
  }

  sum * step / 3.0 / tau.sqrt()
}

fn modeled_risk(band: Int, deviation: F64, width: Int?) -> F64 {
  distances: List<Int> = if width is some(distance) { [band, distance - band] } else { [band] }
  distances.sum(distance => integrated_tail(F64(distance) / deviation))
}

test "the band meets the target, and a narrower one wouldn't" {
  target = each(0.49, 0.2, 0.02, 1e-4, 1e-9, 1e-18)
  deviation = each(1.0, 7.0, 400.0, 25_000.0)
  width: Int? = each(none, 1, 2, 33, 1000, 1801, 100_000, 450_000)

  match smallest_band(target, deviation, width.map(distance => u64(distance))) {
    some(band) => {
      expect modeled_risk(band, deviation, width) <= target
      expect band > 0 and modeled_risk(band - 1, deviation, width) > target
    }
    none => expect width is some(distance) and modeled_risk(distance / 2, deviation, width) > target
  }
}

type Sides = lower | upper | both(u32)
type Hundredths = Int where 50 <= it <= 600

test "any gauge's limits meet the target by the integral, with no step to spare" (
  sides: Sides,
  steps: u16,
  hundredths: Hundredths,
  target: Risk,
) {
  uncertainty = Int(steps) + 1
  gauge = Gauge {
    uncertainty: Measure.units(uncertainty),
    coverage_factor: CoverageFactor.units(hundredths * 10_000_000),
  }

  width: Int? = if sides is :both(extra) { Int(extra) + 1 } else { none }
  tolerance = Tolerance {
    lower: if sides is :upper { none } else { 5 },
    upper: if sides is :lower { none } else { 5 + Measure.units(width else 0) },
    unit: :mm,
  }

  // Only the integral's own error is allowed for.
  deviation = F64(uncertainty * 100) / F64(hundredths)
  (just_under, just_over) = (F64(target) * (1.0 - 1e-8), F64(target) * (1.0 + 1e-8))

  limits = guardband.tighten(tolerance, gauge, :false_accept_risk(target)) catch refusal {
    expect refusal is :window_closed
    expect width is some(distance)
      and modeled_risk((distance - 1) / 2, deviation, width) > just_under
    return
  }

  band = (limits.lower else limits.upper)?.band.units else 0
  expect modeled_risk(band, deviation, width) <= just_over
  expect band > 0 and modeled_risk(band - 1, deviation, width) > just_under
}
