// The record of an inspection, with only the names that an importer sees.
import csv
import guardband { Measure, Name, Reading, Serial }
import json
import ./helpers { good_readings, plan_named, plan_with, shaft_plan, widened_diameter }

const study_readings: List<Reading> = [
  Reading { name: "diameter", value: 10.052, unit: :mm },
  Reading { name: "flatness", value: 0.045, unit: :mm },
  Reading { name: "torque", value: 13, unit: :other("N·m") },
]

test "the text has the verdict, and then a line for each finding" {
  expect "{shaft_plan().inspect("SN-1", good_readings)}" == """
    part SN-1: accept
    diameter: 10.042 mm accept
    diameter: 9958 um accept
    flatness: 0 mm accept
    torque: 12.5 N·m accept
    """
}

test "a missing reading has no value, and the unit of its limits" {
  readings = good_readings[1..] + [Reading { name: "diameter", value: 10.05, unit: :mm }]
  inspection = shaft_plan().inspect("SN-1", readings)
  expect "{inspection}".lines().last() == "torque: missing"
  expect inspection.to_csv().lines().last() == "SN-1,torque,,N·m,missing,production,incomplete"
  expect inspection.to_json().ends_with(
    `{"part":"SN-1","name":"torque","reading":null,"unit":"N·m","finding":"missing",`
      + `"mode":"production","verdict":"incomplete"}]`
  )
}

test "the first line and a flagged characteristic's lines are marked, whatever the verdict" {
  plan = plan_with(widened_diameter())
  expect "{plan.inspect("SN-1", study_readings)}" == """
    part SN-1: hold [CHARACTERIZATION ONLY]
    diameter: 10.052 mm accept_for_characterization [CHARACTERIZATION ONLY]
    flatness: 0.045 mm hold
    torque: 13 N·m accept
    """

  expect "{plan.inspect("SN-1", [])}" == """
    part SN-1: incomplete [CHARACTERIZATION ONLY]
    diameter: missing [CHARACTERIZATION ONLY]
    flatness: missing
    torque: missing
    """
}

test "a finding that's printed alone keeps its mark" {
  plan = plan_with(widened_diameter())
  inspection = plan.inspect("SN-1", [Reading { name: "diameter", value: 1, unit: :inch }])
  expect "{inspection.entries[0]}" == "diameter: 1 in reject [CHARACTERIZATION ONLY]"
}

test "each row of the CSV has its characteristic's mode, and the part's verdict" {
  expect plan_with(widened_diameter()).inspect("SN-1", study_readings).to_csv()
    == "\u{feff}part,name,reading,unit,finding,mode,verdict\r\n"
      + "SN-1,diameter,10.052,mm,accept_for_characterization,characterization,hold\r\n"
      + "SN-1,flatness,0.045,mm,hold,production,hold\r\n"
      + "SN-1,torque,13,N·m,accept,production,hold\r\n"
}

test "so does each object of the JSON" {
  expect plan_with(widened_diameter()).inspect("SN-1", study_readings).to_json()
    == `[{"part":"SN-1","name":"diameter","reading":10.052000000,"unit":"mm",`
      + `"finding":"accept_for_characterization","mode":"characterization","verdict":"hold"},`
      + `{"part":"SN-1","name":"flatness","reading":0.045000000,"unit":"mm",`
      + `"finding":"hold","mode":"production","verdict":"hold"},`
      + `{"part":"SN-1","name":"torque","reading":13.000000000,"unit":"N·m",`
      + `"finding":"accept","mode":"production","verdict":"hold"}]`
}

test "a serial or a name can't shift a CSV row's cells, or run as a formula" {
  plan = plan_named([`Ø10, "A"`])
  inspection = plan.inspect("=1+1", [Reading { name: `Ø10, "A"`, value: 10, unit: :mm }])
  expect inspection.to_csv().starts_with("\u{feff}")
  expect csv.rows(inspection.to_csv(), ',')[1]
    == ["'=1+1", `Ø10, "A"`, "10", "mm", "accept", "production", "accept"]
  expect json.parse(inspection.to_json()).root().item(0).at("part").text() == "=1+1"
  expect csv.rows(plan_named(["@A1"]).inspect("1", []).to_csv(), ',')[1][1] == "'@A1"
}

test "a serial or a name that looks like a number or a date is left as it's given" {
  (serial, name): (Serial, Name) = each(("007", "3-4"), ("3-4", "007"))
  plan = plan_named([name])
  expect csv.rows(plan.to_csv(), ',')[1][0] == name
  expect csv.rows(plan.inspect(serial, []).to_csv(), ',')[1][..2] == [serial, name]
}

test "a negative reading is a number in the CSV, with no guard against formulas" {
  inspection =
    shaft_plan().inspect("SN-1", [Reading { name: "flatness", value: -0.001, unit: :mm }])
  expect csv.rows(inspection.to_csv(), ',')[2]
    == ["SN-1", "flatness", "-0.001", "mm", "reject", "production", "reject"]
}

test "readings that are just alike each have their own line" {
  again = Reading { name: "a", value: 10, unit: :mm }
  expect "{plan_named(["a"]).inspect("1", [again, again])}"
    == "part 1: accept\na: 10 mm accept\na: 10 mm accept"
}

test "every report gives back each reading, whatever the name and the serial" (
  name: Name,
  serial: Serial,
  values: List<Measure>,
) {
  if values.is_empty() { return }
  readings = values.map(value => Reading { name, value, unit: :thou })
  inspection = plan_named([name]).inspect(serial, readings)
  lines = "{inspection}".lines()
  rows = csv.rows(inspection.to_csv(), ',')
  report = json.parse(inspection.to_json())
  expect lines.size == values.size + 1 and rows.size == values.size + 1

  for at, value in values {
    expect lines[at + 1].strip_prefix("{name}: ") is some(rest)
      and Measure.read(rest.cut(' ').0) == value
    expect rows[at + 1][..2].map(cell => csv.unescape_formula(cell)) == [serial, name]
    expect Measure.read(rows[at + 1][2]) == value
    expect report.root().item(at).at("reading").decode<Measure>() == value
  }
}
