// A program reads what its user typed, with only the names that an importer sees.
import guardband { CoverageFactor, Factor, Fraction, Probability, Ratio, Risk }

test "a typed risk, fraction or coverage factor can be read" {
  expect Probability.read("0.02") is some(number) and Risk.of(number) == 0.02
  expect Ratio.read("0.75") is some(number) and Fraction.of(number) == 0.75
  expect Factor.read("1.96") is some(number) and CoverageFactor.of(number) == 1.96
}
