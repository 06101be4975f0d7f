// Writes the record of an inspection. There's no reader, since that would let a program forge one.

part of guardband

pub Entry is Shown {
  // As in "diameter: 10.05 mm hold" or "torque: missing".
  fn text(self) -> Text uses nothing {
    measured = if @reading is some(value) { "{shortest(value)} {@unit} " } else { "" }
    marked("{@name}: {measured}{@finding.name}", @is_characterization)
  }
}

pub Inspection is Shown {
  // A line such as "part SN-1: hold", and then a line for each finding.
  fn text(self) -> Text uses nothing {
    heading = marked("part {@serial}: {@verdict.name}", @is_characterization())
    ([heading] + @entries.map(entry => entry.text())).join("\n")
  }
}

// A JSON array with an object for each finding.
pub fn Inspection.to_json(self) -> Text uses nothing { json.encode(@rows()) }

// CSV for a spreadsheet, with a header and then a row for each finding.
pub fn Inspection.to_csv(self) -> Text uses nothing {
  header: List<Text> = ["part", "name", "reading", "unit", "finding", "mode", "verdict"]
  for_spreadsheet([header] + @rows().map(row => row.cells()))
}

data InspectionRow {
  part: Text,
  name: Text,
  reading: Measure?,
  unit: Text,
  finding: Finding,
  mode: Mode,
  verdict: PartVerdict,
}

InspectionRow is Json { writes_null = true }

fn Inspection.rows(self) -> List<InspectionRow> {
  @entries.map(entry => InspectionRow {
    part: @serial,
    name: entry.name,
    reading: entry.reading,
    unit: "{entry.unit}",
    finding: entry.finding,
    mode: mode_of(entry.is_characterization),
    verdict: @verdict,
  })
}

fn InspectionRow.cells(self) -> List<Text> {
  reading = if @reading is some(value) { shortest(value) } else { "" }
  [@part, @name, reading, @unit, @finding.name, @mode.name, @verdict.name]
}
