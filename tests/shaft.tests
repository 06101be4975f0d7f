// The shaft whose plan and inspections the other tests use.
import guardband { Characteristic, Gauge, Limits, Name, Plan, Reading, Tolerance }

pub const diameter = Tolerance { lower: 9.95, upper: 10.05, unit: :mm }
pub const flatness = Tolerance { upper: 0.05, unit: :mm, ends_at_zero: true }
pub const torque = Tolerance { lower: 12, unit: :other("N·m") }

const micrometer = Gauge { uncertainty: 0.008 }
const wrench = Gauge { uncertainty: 0.5 }

pub fn tightened_diameter() -> Limits { guardband.tighten(diameter, micrometer, :fraction(1)) }

pub fn widened_diameter() -> Limits {
  guardband.widen_for_characterization(diameter, micrometer, 0.5)
}

pub fn plan() -> Plan { plan_with(tightened_diameter()) }

pub fn plan_with(diameter_limits: Limits) -> Plan {
  Plan.new([
    Characteristic { name: "diameter", limits: diameter_limits },
    Characteristic {
      name: "flatness",
      limits: guardband.tighten(flatness, micrometer, :fraction(1)),
    },
    Characteristic { name: "torque", limits: guardband.tighten(torque, wrench, :fraction(1)) },
  ])
}

// A plan that has the diameter's limits under each of these names.
pub fn plan_named(names: [Name]) -> Plan {
  limits = tightened_diameter()
  Plan.new(names.map(name => Characteristic { name, limits }))
}

pub const good_readings: List<Reading> = [
  Reading { name: "torque", value: 12.5, unit: :other("N·m") },
  Reading { name: "diameter", value: 10.042, unit: :mm },
  Reading { name: "flatness", value: 0, unit: :mm },
  Reading { name: "diameter", value: 9958, unit: :um },
]
