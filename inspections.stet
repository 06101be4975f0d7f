// Inspects a part against a plan. Only this package can make or change an inspection.

part of guardband

// What identifies a part.
pub type Serial = Name

// A length may be in any unit of length. Anything else has to be in the unit of its limits.
pub data Reading { name: Name, value: Measure, unit: Unit }

// `hold` is for a reading that the limits don't pass, but that's within the drawing's limits, so a
// better gauge might pass it. `missing` is for a characteristic that has no reading.
pub type Finding = accept | accept_for_characterization | hold | reject | missing

pub type PartVerdict = accept | accept_for_characterization | hold | incomplete | reject

// A finding, and what it's about.
pub type Entry {
  pub readonly name: Name,
  // The value as it was given, or none if the finding is `missing`.
  pub readonly reading: Measure?,
  // The reading's unit, or that of the limits if there's no reading.
  pub readonly unit: Unit,
  pub readonly finding: Finding,
  // Whether the characteristic's limits are flagged.
  pub readonly is_characterization: Bool,
}

pub type Inspection {
  pub readonly serial: Serial,
  pub readonly verdict: PartVerdict,
  // These are in the plan's order, and a characteristic's readings are in the order given.
  pub readonly entries: List<Entry>,
}
  claim @entries.size > 0
  claim if @entries.any(entry => entry.finding is :reject) {
    @verdict is :reject
  } else if @entries.any(entry => entry.finding is :missing) {
    @verdict is :incomplete
  } else if @entries.any(entry => entry.finding is :hold) {
    @verdict is :hold
  } else if @entries.any(entry => entry.is_characterization) {
    @verdict is :accept_for_characterization
  } else {
    @verdict is :accept
  }

// Each holds the name of the reading that's at fault.
pub type InspectionRefusal = unknown_name(Name) | wrong_unit(Name)

InspectionRefusal is Shown {
  fn text(self) -> Text {
    match self {
      :unknown_name(name) => "the plan has no characteristic named \"{name}\""
      :wrong_unit(name) =>
        "a reading of \"{name}\" is in a unit that its limits can't be compared with"
    }
  }
}

// Gives each reading a finding, and the part a verdict. The readings may be in any order, and the
// first bad one refuses the whole inspection.
pub fn Plan.inspect(self, serial: Serial, readings: [Reading]) -> Inspection fails InspectionRefusal
    uses nothing {
  claim succeeds == every reading in readings { @fault_in(reading) is none }
  claim if fails refusal {
    any at in 0..readings.size {
      @fault_in(readings[at]) == refusal
        and every reading in readings[..at] { @fault_in(reading) is none }
    }
  }

  claim if succeeds { result.serial == serial }
  claim if succeeds {
    identical(
      result.entries,
      @characteristics.flat_map(characteristic => expected_entries(characteristic, readings)),
    )
  }

  // No reading is lost or recorded twice, and none is made up, even if several are just alike.
  claim if succeeds {
    every reading: Reading {
      result.entries.count(entry => entry.is_of(reading))
        == readings.count(given => given == reading)
    }
  } by {
    recorded_once(@characteristics, readings, reading)
  }

  // Each finding comes from the limits that have its name.
  claim if succeeds {
    every entry in result.entries {
      any characteristic in @characteristics { entry.is_judged_by(characteristic, readings) }
    }
  }

  claim if succeeds {
    every characteristic in @characteristics {
      any entry in result.entries { entry.is_judged_by(characteristic, readings) }
    }
  }

  for at, reading in readings {
    invariant every done in readings[..at] { @fault_in(done) is none }

    unit = @units.get(reading.name) else fail :unknown_name(reading.name)
    if not are_comparable(reading.unit, unit) { fail :wrong_unit(reading.name) }
  }

  by_name = readings.group_by(reading => reading.name)
  entries = @characteristics.flat_map(characteristic => {
    if by_name.get(characteristic.name) is some(own) {
      own.map(reading => characteristic.entry_for(reading))
    } else {
      [characteristic.missing_entry()]
    }
  })

  Inspection { serial, verdict: verdict_for(entries), entries }
}

// Whether any of the plan's limits are flagged, whatever the verdict.
pub fn Inspection.is_characterization(self) -> Bool {
  @entries.any(entry => entry.is_characterization)
}

fn Characteristic.entry_for(self, reading: Reading) -> Entry {
  Entry {
    name: @name,
    reading: reading.value,
    unit: reading.unit,
    finding: @limits.finding_for(reading.value, reading.unit),
    is_characterization: @limits.is_characterization(),
  }
}

fn Characteristic.missing_entry(self) -> Entry {
  Entry {
    name: @name,
    reading: none,
    unit: @limits.unit,
    finding: :missing,
    is_characterization: @limits.is_characterization(),
  }
}

// This doesn't call `judge`, since converting the reading to the limits' unit could round it or
// overflow. Both are scaled to one small unit instead.
fn Limits.finding_for(self, value: Measure, unit: Unit) -> Finding {
  claim result == expected_finding(self, value, unit)

  size = scaled(value, unit)
  if @ends_at_zero and size < 0 { return :reject }

  lower = @lower.map(limit => scaled(limit.value, @unit))
  upper = @upper.map(limit => scaled(limit.value, @unit))
  if is_within(size, lower, upper) {
    if @is_characterization() { :accept_for_characterization } else { :accept }
  } else if is_within(size, @lower?.exact_spec_limit, @upper?.exact_spec_limit) {
    :hold
  } else {
    :reject
  }
}

fn is_within(size: ScaledSteps, lower: ScaledSteps?, upper: ScaledSteps?) -> Bool {
  if lower is some(low) and size < low { return false }
  if upper is some(high) and size > high { return false }
  true
}

fn verdict_for(entries: [Entry]) -> PartVerdict {
  if entries.any(entry => entry.finding is :reject) { return :reject }
  if entries.any(entry => entry.finding is :missing) { return :incomplete }
  if entries.any(entry => entry.finding is :hold) { return :hold }
  if entries.any(entry => entry.is_characterization) { return :accept_for_characterization }
  :accept
}

// Why the plan can't judge this reading, or none if it can.
spec fn Plan.fault_in(self, reading: Reading) -> InspectionRefusal? {
  named = @characteristics.first_where(characteristic => characteristic.name == reading.name)
  unit = named?.limits.unit else return :unknown_name(reading.name)
  if unit != reading.unit and (unit is :other(_) or reading.unit is :other(_)) {
    :wrong_unit(reading.name)
  } else {
    none
  }
}

// An entry for each of the characteristic's readings, in their order, or else one that's `missing`.
spec fn expected_entries(characteristic: Characteristic, readings: [Reading]) -> List<Entry> {
  name = characteristic.name
  limits = characteristic.limits
  is_characterization = limits.is_characterization()
  own = readings.filter(reading => reading.name == name)
  if own.size == 0 {
    return [
      Entry { name, reading: none, unit: limits.unit, finding: :missing, is_characterization },
    ]
  }

  own.map(reading => Entry {
    name,
    reading: reading.value,
    unit: reading.unit,
    finding: expected_finding(limits, reading.value, reading.unit),
    is_characterization,
  })
}

spec fn expected_finding(limits: Limits, value: Measure, unit: Unit) -> Finding {
  // Limits that aren't flagged pass nothing that's off the drawing.
  claim if not limits.is_characterization() {
    (result is not :reject) == is_on_drawing(limits, value, unit)
  }

  size = value.units * scale_of(unit)
  scale = scale_of(limits.unit)
  is_passed = (if limits.lower is some(limit) { size >= limit.value.units * scale })
    and (if limits.upper is some(limit) { size <= limit.value.units * scale })
    and (if limits.ends_at_zero { value >= 0 })

  if is_passed {
    return if limits.is_characterization() { :accept_for_characterization } else { :accept }
  }

  if is_on_drawing(limits, value, unit) { :hold } else { :reject }
}

spec fn is_on_drawing(limits: Limits, value: Measure, unit: Unit) -> Bool {
  size = value.units * scale_of(unit)
  (if limits.lower is some(limit) { size >= limit.exact_spec_limit })
    and (if limits.upper is some(limit) { size <= limit.exact_spec_limit })
    and (if limits.ends_at_zero { value >= 0 })
}

spec fn Entry.is_of(self, reading: Reading) -> Bool {
  @name == reading.name and @reading == reading.value and @unit == reading.unit
}

spec fn Entry.is_judged_by(self, characteristic: Characteristic, readings: [Reading]) -> Bool {
  @name == characteristic.name
    and @is_characterization == characteristic.limits.is_characterization()
    and if @reading is some(value) {
      readings.any(reading => @is_of(reading))
        and @finding == expected_finding(characteristic.limits, value, @unit)
    } else {
      @finding is :missing and not readings.any(reading => reading.name == @name)
    }
}
