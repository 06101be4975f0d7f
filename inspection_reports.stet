// Writes the record of an inspection. There's no reader, since that would let a program forge one.

part of guardband

pub Entry is Shown {
  // As in "diameter: 10.05 mm hold" or "torque: missing".
  fn text(self) -> Text uses nothing {
    claim result == @expected_line()
    claim result.ends_with(" [CHARACTERIZATION ONLY]") == @is_characterization
    claim not result.has('\n')

    proof name_has_no_line_break(@name)
    proof if @unit is :other(name) { name_has_no_line_break(name) }
    measured = if @reading is some(value) { "{shortest(value)} {@unit} " } else { "" }
    marked("{@name}: {measured}{@finding.name}", @is_characterization)
  }
}

pub Inspection is Shown {
  // A line such as "part SN-1: hold", and then a line for each finding.
  fn text(self) -> Text uses nothing {
    spec found = result.parts('\n')
    claim found.size == 1 + @entries.size
    claim found[0] == "part " + @serial + ": " + @verdict.name + mark_if(@is_characterization())
    claim every at, entry in @entries { found[1 + at] == entry.expected_line() }

    // No name, serial or unit can make a line look marked when it isn't, or the reverse.
    claim found[0].ends_with(" [CHARACTERIZATION ONLY]") == @is_characterization()
    claim every at, entry in @entries {
      found[1 + at].ends_with(" [CHARACTERIZATION ONLY]") == entry.is_characterization
    }

    proof name_has_no_line_break(@serial)
    heading = marked("part {@serial}: {@verdict.name}", @is_characterization())
    lines = [heading] + @entries.map(entry => entry.text())
    proof joined_lines(lines)
    lines.join("\n")
  }
}

// A JSON array with an object for each finding.
pub fn Inspection.to_json(self) -> Text uses nothing {
  claim json.try_decode<List<InspectionRow>>(result) is some(rows)
    and rows.size == @entries.size
    and every at, entry in @entries { rows[at].shows(self, entry) }

  json.encode(@rows())
}

// CSV for a spreadsheet, with a header and then a row for each finding.
pub fn Inspection.to_csv(self) -> Text uses nothing {
  claim result.starts_with("\u{feff}")
  claim csv.rows(result, ',') returns found
    and found.size == 1 + @entries.size
    and reads_as(found[0], ["part", "name", "reading", "unit", "finding", "mode", "verdict"])
    and every at, entry in @entries { reads_as(found[1 + at], @cells_for(entry)) }

  header: List<Text> = ["part", "name", "reading", "unit", "finding", "mode", "verdict"]
  for_spreadsheet([header] + @rows().map(row => row.cells()))
}

data InspectionRow {
  part: Text,
  name: Text,
  reading: Measure?,
  unit: Text,
  finding: Finding,
  mode: Mode,
  verdict: PartVerdict,
}

InspectionRow is Json { writes_null = true }

fn Inspection.rows(self) -> List<InspectionRow> {
  @entries.map(entry => InspectionRow {
    part: @serial,
    name: entry.name,
    reading: entry.reading,
    unit: "{entry.unit}",
    finding: entry.finding,
    mode: mode_of(entry.is_characterization),
    verdict: @verdict,
  })
}

fn InspectionRow.cells(self) -> List<Text> {
  reading = if @reading is some(value) { shortest(value) } else { "" }
  [@part, @name, reading, @unit, @finding.name, @mode.name, @verdict.name]
}

spec fn Entry.expected_line(self) -> [u8] {
  measured: [u8] = if @reading is some(value) {
    shortest(value) + " " + @unit.text() + " "
  } else {
    ""
  }

  @name + ": " + measured + @finding.name + mark_if(@is_characterization)
}

spec fn InspectionRow.shows(self, inspection: Inspection, entry: Entry) -> Bool {
  @part == inspection.serial
    and @name == entry.name
    and @reading == entry.reading
    and @unit == entry.unit.text()
    and @finding == entry.finding
    and (@mode is :characterization) == entry.is_characterization
    and @verdict == inspection.verdict
}

spec fn Inspection.cells_for(self, entry: Entry) -> [[u8]] {
  reading: [u8] = if entry.reading is some(value) { shortest(value) } else { "" }
  mode: [u8] = if entry.is_characterization { "characterization" } else { "production" }
  [@serial, entry.name, reading, entry.unit.text(), entry.finding.name, mode, @verdict.name]
}
