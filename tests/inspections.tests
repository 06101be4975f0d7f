// Findings and verdicts, with only the names that an importer sees.
import guardband {
  Characteristic, Finding, Gauge, InspectionRefusal, Measure, Name, Plan, Reading, Serial,
  Tolerance, Unit,
}
import ./helpers {
  good_readings, micrometer, plan_with, shaft_plan, tightened_diameter, values, widened_diameter,
}

fn reading(name: Name, value: Measure, unit: Unit) -> Reading { Reading { name, value, unit } }

// The finding that a reading gets when it's the only one.
fn finding(plan: Plan, name: Name, value: Measure, unit: Unit) -> Finding? {
  inspection = plan.inspect("SN-1", [reading(name, value, unit)])
  inspection.entries.first_where(entry => entry.name == name)?.finding
}

test "findings are in the plan's order, with each reading as it was given" {
  inspection = shaft_plan().inspect("SN-1", good_readings)
  expect inspection.serial == "SN-1" and inspection.verdict == :accept
  expect inspection.entries.all(entry => entry.finding == :accept)
  expect inspection.entries.map(entry => reading(entry.name, entry.reading else -1, entry.unit))
    == [good_readings[1], good_readings[3], good_readings[2], good_readings[0]]
}

test "a reading in a guardband holds the part, unless something wasn't measured" {
  readings = good_readings + [reading("diameter", each(10.05, 9.95), :mm)]
  expect shaft_plan().inspect("SN-1", readings).verdict == :hold
  expect shaft_plan().inspect("SN-1", readings[1..]).verdict == :incomplete
}

test "a reading that's off the drawing rejects the part, even if something wasn't measured" {
  bad = each(
    reading("diameter", 10.050000001, :mm),
    reading("diameter", 9.949999999, :mm),
    reading("flatness", -0.001, :mm),
  )

  readings = good_readings + [bad]
  expect shaft_plan().inspect("SN-1", readings[each(0, 1)..]).verdict == :reject
}

test "with no readings, every characteristic is missing" {
  inspection = shaft_plan().inspect("SN-1", [])
  expect inspection.verdict == :incomplete and inspection.entries.size == 3
  expect inspection.entries.all(entry => entry.finding == :missing and entry.reading is none)
}

test "a length in another unit is compared exactly, however large it is" {
  plan = shaft_plan()
  expect finding(plan, "diameter", 0.39535433, :inch) == :accept
  expect finding(plan, "diameter", 0.395354331, :inch) == :hold
  expect finding(plan, "diameter", 10_042.000000001, :um) == :hold
  expect finding(plan, "diameter", each(9_000_000_000, -9_000_000_000), :m) == :reject
  expect finding(plan, "flatness", -0.000000001, :um) == :reject
}

test "what isn't a length has a guardband too" {
  (value, expected): (Measure, Finding) =
    each((12.5, :accept), (12.499999999, :hold), (12, :hold), (11.999999999, :reject))
  expect finding(shaft_plan(), "torque", value, :other("N·m")) == expected
}

test "limits that are below zero accept, hold and reject as any others do" {
  celsius = Unit.other("°C")
  freezer = Tolerance { lower: -25, upper: -15, unit: celsius }
  limits = guardband.tighten(freezer, Gauge { uncertainty: 0.6, unit: celsius }, :fraction(1))
  expect values(limits) == (-24.4, -15.6)

  plan = Plan.new([Characteristic { name: "air", limits }])
  readings: List<Reading> = [reading("air", -24.4, celsius), reading("air", -15, celsius)]
  held = plan.inspect("SN-1", readings)
  expect held.entries.map(entry => entry.finding) == [:accept, :hold] and held.verdict == :hold

  rejected = plan.inspect("SN-1", readings + [reading("air", -25.1, celsius)])
  expect rejected.entries.map(entry => entry.finding) == [:accept, :hold, :reject]
  expect rejected.verdict == :reject
}

test "converted limits pass what they show, and hold what's within the limits as drawn" {
  inches = tightened_diameter().in_unit(:inch)
  expect (inches.upper?.value, inches.upper?.spec_limit) == (0.39535433, 0.395669291)

  plan = plan_with(inches)
  expect finding(plan, "diameter", each(9.95, 9.958, 10.042, 10.05), :mm) == :hold
  expect finding(plan, "diameter", each(9.949999999, 10.050000001), :mm) == :reject
}

test "flagged limits never give a part a plain accept" {
  plan = plan_with(widened_diameter())
  inspection = plan.inspect("SN-1", good_readings)
  expect inspection.verdict == :accept_for_characterization and inspection.is_characterization()
  expect finding(plan, "diameter", each(9.946, 10.054), :mm) == :accept_for_characterization
  expect finding(plan, "diameter", each(9.945999999, 10.054000001), :mm) == :reject
}

test "flagged limits that were rounded to inside the drawing can hold a reading" {
  plan = plan_with(widened_diameter().rounded_to(0.02))
  expect finding(plan, "diameter", 10.04, :mm) == :accept_for_characterization
  expect finding(plan, "diameter", 10.05, :mm) == :hold
  expect finding(plan, "diameter", 10.052, :mm) == :reject
}

test "a reading below zero passes if the tolerance doesn't end there" {
  endless = Tolerance { upper: 0.05, unit: :mm }
  plan = plan_with(guardband.tighten(endless, micrometer, :fraction(1)))
  expect finding(plan, "diameter", -1, :m) == :accept
}

test "the first bad reading refuses the inspection" {
  wrong = reading("torque", 13, :mm)
  unknown = reading("Diameter", 10, :mm)
  expect shaft_plan().inspect("SN-1", [wrong, unknown]) fails :wrong_unit("torque")
  expect shaft_plan().inspect("SN-1", [unknown, wrong]) fails :unknown_name("Diameter")
  expect shaft_plan().inspect("SN-1", good_readings + [unknown]) fails :unknown_name("Diameter")
}

test "only lengths can be compared in different units" {
  expect finding(shaft_plan(), "torque", 13, :other("lbf·ft")) fails :wrong_unit("torque")
  expect finding(shaft_plan(), "diameter", 10, :other("mm")) fails :wrong_unit("diameter")
}

test "a refusal prints the name at fault" {
  expect "{InspectionRefusal.unknown_name("Ø10")}" == `the plan has no characteristic named "Ø10"`
  expect "{InspectionRefusal.wrong_unit("Ø10")}"
    == `a reading of "Ø10" is in a unit that its limits can't be compared with`
}

test "typed text that's empty, or could hide a mark, isn't a serial" {
  expect Serial.of(each("", "SN\n1", "SN-1\r", "SN-1\u{1b}[8m")) is none
  expect Serial.of("=1+1") == "=1+1"
}
