// Writes a plan out. Each report is that of its limits, with a name in front of each line or row.

part of guardband

pub Plan is Shown {
  // A line for each limit, as in "diameter: lower limit 9.958 mm (spec 9.95, band 0.008)".
  fn text(self) -> Text uses nothing {
    @characteristics.flat_map(characteristic => characteristic.lines()).join("\n")
  }
}

// A JSON array with an object for each limit.
pub fn Plan.to_json(self) -> Text uses nothing { json.encode(@rows()) }

// CSV for a spreadsheet, with a header and then a row for each limit.
pub fn Plan.to_csv(self) -> Text uses nothing {
  header: List<Text> = ["name", "side", "value", "spec_limit", "band", "unit", "mode"]
  for_spreadsheet([header] + @rows().map(row => row.cells()))
}

fn Characteristic.lines(self) -> List<Text> { @limits.lines().map(line => "{@name}: {line}") }

// This repeats Row's fields, since JSON with a `format.Flat` can't be proved to read back.
data PlanRow is Json {
  name: Text,
  side: Side,
  value: Measure,
  spec_limit: Measure,
  band: Measure,
  unit: Text,
  mode: Mode,
}

fn Plan.rows(self) -> List<PlanRow> {
  @characteristics.flat_map(characteristic => characteristic.rows())
}

fn Characteristic.rows(self) -> List<PlanRow> {
  @limits.rows().map(row => PlanRow {
    name: @name,
    side: row.side,
    value: row.value,
    spec_limit: row.spec_limit,
    band: row.band,
    unit: row.unit,
    mode: row.mode,
  })
}

fn PlanRow.cells(self) -> List<Text> {
  [@name, @side.name, shortest(@value), shortest(@spec_limit), shortest(@band), @unit, @mode.name]
}
