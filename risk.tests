import math { tau }

// The chance that a standard normal value is above z, by Simpson's rule on the density. Up to
// z = 10 it's good to about one part in 10^9, and it doesn't use erfc.
fn integrated_tail(z: F64) -> F64 {
  steps = 4000
  step = 9.0 / F64(steps)
  var sum = 0.0
  for i in 0..=steps {
    weight = if i == 0 or i == steps { 1.0 } else if i % 2 == 1 { 4.0 } else { 2.0 }
    sum += weight * (-(z + F64(i) * step).powi(2) / 2.0).exp()
  }

  sum * step / 3.0 / tau.sqrt()
}

fn modeled_risk(band: Int, deviation: Int, width: Int?) -> F64 {
  distances: List<Int> = if width is some(distance) { [band, distance - band] } else { [band] }
  distances.sum(distance => integrated_tail(F64(distance) / F64(deviation)))
}

test "the band meets the target, and a narrower one wouldn't" {
  target = each(0.49, 0.2, 0.02, 1e-4, 1e-9, 1e-18)
  deviation = each(1, 7, 400, 25_000)
  width: Int? = each(none, 1, 2, 33, 1000, 1801, 100_000, 450_000)

  match smallest_band(target, F64(deviation), width.map(distance => u64(distance))) {
    some(band) => {
      expect modeled_risk(band, deviation, width) <= target
      expect band > 0 and modeled_risk(band - 1, deviation, width) > target
    }
    none => expect width is some(distance) and modeled_risk(distance / 2, deviation, width) > target
  }
}
