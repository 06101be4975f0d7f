// A program reads what its user typed, with only the names that an importer sees.
import guardband {
  CoverageFactor, Factor, Fraction, Gauge, Measure, Probability, Ratio, Resolution, Risk, Rule,
  Uncertainty, Unit,
}

test "a typed risk, fraction or coverage factor can be read" {
  expect Probability.read("0.02") is some(number) and Risk.of(number) == 0.02
  expect Ratio.read("0.75") is some(number) and Fraction.of(number) == 0.75
  expect Factor.read("1.96") is some(number) and CoverageFactor.of(number) == 1.96
}

fn read_gauge(uncertainty: Str, coverage_factor: Str, unit: Unit? = none) -> Gauge? {
  Gauge {
    uncertainty: try Uncertainty.of(try Measure.read(uncertainty)),
    coverage_factor: try CoverageFactor.of(try Factor.read(coverage_factor)),
    unit,
  }
}

fn read_fraction(text: Str) -> Fraction? { Fraction.of(try Ratio.read(text)) }
fn read_risk(text: Str) -> Risk? { Risk.of(try Probability.read(text)) }
fn read_resolution(text: Str) -> Resolution? { Resolution.of(try Measure.read(text)) }

test "any gauge, rule or resolution can be typed in" (
  gauge: Gauge,
  rule: Rule,
  resolution: Resolution,
) {
  expect read_gauge("{gauge.uncertainty}", "{gauge.coverage_factor}", gauge.unit) == gauge
  expect read_resolution("{resolution}") == resolution
  match rule {
    :fraction(fraction) => expect read_fraction("{fraction}") == fraction
    :false_accept_risk(risk) => expect read_risk("{risk}") == risk
  }
}

test "what's typed wrongly gives none, and not a panic or a rounded number" {
  bad = each("", "2%", "0,02", "-0.02", "1e99", "0.0000000000000000001")
  expect read_gauge(bad, "2") is none and read_gauge("1", bad) is none
  expect read_fraction(bad) is none and read_risk(bad) is none and read_resolution(bad) is none
  expect read_gauge("1", "0") is none and read_resolution("0") is none
  expect read_risk(each("0", "0.5", "2")) is none
}
