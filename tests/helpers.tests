// The drawings, gauges and plans that the tests share. This file has no tests of its own.
import bytes { Bytes }
import guardband { Characteristic, Gauge, Limits, Measure, Name, Plan, Reading, Tolerance }
import json { Json }

pub const shaft = Tolerance { lower: 9.95, upper: 10.05, unit: :mm }
pub const pin = Tolerance { lower: 0.498, upper: 0.502, unit: :inch }
pub const flatness = Tolerance { upper: 0.05, unit: :mm, ends_at_zero: true }
pub const torque = Tolerance { lower: 12, unit: :other("N·m") }

pub const micrometer = Gauge { uncertainty: 8, unit: :um }
pub const wrench = Gauge { uncertainty: 0.5, unit: :other("N·m") }

// Its uncertainty is 0.008 of whatever unit the tolerance is in.
pub const unitless_gauge = Gauge { uncertainty: 0.008 }

// A program's own record that holds a gauge.
pub data Instrument { gauge: Gauge }

pub Instrument is Json, Bytes

pub fn values(limits: Limits) -> (Measure?, Measure?) { (limits.lower?.value, limits.upper?.value) }
pub fn bands(limits: Limits) -> (Measure?, Measure?) { (limits.lower?.band, limits.upper?.band) }

pub fn tightened_diameter() -> Limits { guardband.tighten(shaft, micrometer, :fraction(1)) }

pub fn widened_diameter() -> Limits { guardband.widen_for_characterization(shaft, micrometer, 0.5) }

pub fn shaft_plan() -> Plan { plan_with(tightened_diameter()) }

// The shaft's plan, with these limits for its diameter.
pub fn plan_with(diameter_limits: Limits) -> Plan {
  Plan.new([
    Characteristic { name: "diameter", limits: diameter_limits },
    Characteristic {
      name: "flatness",
      limits: guardband.tighten(flatness, micrometer, :fraction(1)),
    },
    Characteristic { name: "torque", limits: guardband.tighten(torque, wrench, :fraction(1)) },
  ])
}

// A plan that has the diameter's limits under each of these names.
pub fn plan_named(names: [Name]) -> Plan {
  limits = tightened_diameter()
  Plan.new(names.map(name => Characteristic { name, limits }))
}

pub const good_readings: List<Reading> = [
  Reading { name: "torque", value: 12.5, unit: :other("N·m") },
  Reading { name: "diameter", value: 10.042, unit: :mm },
  Reading { name: "flatness", value: 0, unit: :mm },
  Reading { name: "diameter", value: 9958, unit: :um },
]
