// A gauge: how it's printed and saved, and its uncertainty in a tolerance's unit.

part of guardband

// An expanded uncertainty, in the gauge's unit.
pub type Uncertainty = Measure where it >= 0

// A type with a range has no `read`, so a program needs the Decimal beneath it for typed text, as
// in `CoverageFactor.of(try Factor.read(text))`.
pub type Factor = Decimal(9)

// The k on a calibration certificate: the expanded uncertainty is k standard deviations.
pub type CoverageFactor = Factor where it > 0

pub data Gauge {
  uncertainty: Uncertainty,
  coverage_factor: CoverageFactor = 2,
  // The uncertainty's unit, as on the certificate. With none, it's the tolerance's.
  unit: Unit? = none,
}

// Without this, other packages couldn't print a Gauge, since its unit may hold text.
Gauge is Shown {
  fn text(self) -> Text {
    unit_field = if @unit is some(unit) { ", unit: {unit.stand_in()}" } else { "" }
    "Gauge \{ uncertainty: {@uncertainty}, coverage_factor: {@coverage_factor}{unit_field} }"
  }
}

// A format refuses a type that's Shown, unless it has a line. This one is for every format.
pub Gauge is format.Coded

// An uncertainty in a tolerance's unit, as `size / scale` of a Measure's steps. Nine places may not
// hold it, and rounding it would leave an error for the rule to multiply.
data ExactUncertainty { size: ScaledSteps, scale: Nanometers }

fn Gauge.uncertainty_in(self, unit: Unit) -> ExactUncertainty fails Refusal {
  own_unit = @unit else unit
  if not are_comparable(own_unit, unit) { fail :not_a_length }
  ExactUncertainty { size: scaled(@uncertainty, own_unit), scale: scale_of(unit) }
}

const fraction_scale = 1_000_000_000  // A Fraction of 1 has this many steps.

// Returns none if the product is too large for a band in either direction.
fn ExactUncertainty.times(self, fraction: Fraction, rounding: Round) -> u64? {
  u64.of(try @size.mul_div(fraction.units, @scale * fraction_scale, rounding))
}

// The whole part is converted by itself, so that a whole number of steps gives the same float
// whatever the scale.
fn ExactUncertainty.to_float(self) -> F64 {
  whole = F64(@size.floor_div(@scale))
  rest = @size.floor_mod(@scale)
  if rest == 0 { whole } else { whole + F64(rest) / F64(@scale) }
}
