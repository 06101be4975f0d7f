// Writes a plan out. Each report is that of its limits, with a name in front of each line or row.

part of guardband

pub Plan is Shown {
  // A line for each limit, as in "diameter: lower limit 9.958 mm (spec 9.95, band 0.008)".
  fn text(self) -> Text uses nothing {
    spec found = result.parts('\n')
    spec expected = @expected_limits()
    claim found.size == expected.size
    claim every at, named in expected {
      found[at] == named.name + ": " + line_for(named.limit, named.side.name, named.unit)
    }

    // No name or unit can make a line look marked when it isn't, or the reverse.
    claim every at, named in expected {
      found[at].ends_with(" [CHARACTERIZATION ONLY]") == named.limit.is_characterization
    }

    lines = @named_limits().map(named => named.line())
    lines.join("\n")
  }
}

// A JSON array with an object for each limit.
pub fn Plan.to_json(self) -> Text uses nothing {
  spec expected = @expected_limits()
  claim json.try_decode<List<PlanRow>>(result) is some(rows)
    and rows.size == expected.size
    and every at, named in expected { rows[at].shows(named) }

  json.encode(@rows())
}

// CSV for a spreadsheet, with a header and then a row for each limit.
pub fn Plan.to_csv(self) -> Text uses nothing {
  spec expected = @expected_limits()
  claim result.starts_with("\u{feff}")
  claim csv.rows(result, ',') returns found
    and found.size == 1 + expected.size
    and reads_as(found[0], ["name", "side", "value", "spec_limit", "band", "unit", "mode"])
    and every at, named in expected {
      reads_as(found[1 + at], [named.name] + cells_for(named.limit, named.side.name, named.unit))
    }

  header: List<Text> = ["name", "side", "value", "spec_limit", "band", "unit", "mode"]
  for_spreadsheet([header] + @rows().map(row => row.cells()))
}

// What one line or row is about.
data NamedLimit { name: Name, side: Side, limit: Limit, unit: Unit }

fn Plan.named_limits(self) -> List<NamedLimit> {
  claim identical(result, @expected_limits())
  claim result.size > 0

  @characteristics.flat_map(characteristic => characteristic.named_limits())
}

fn Characteristic.named_limits(self) -> List<NamedLimit> {
  @limits.sides()
    .map(((side, limit)) => NamedLimit { name: @name, side, limit, unit: @limits.unit })
}

fn NamedLimit.line(self) -> Text {
  claim result == @name + ": " + line_for(@limit, @side.name, @unit)
  claim result.ends_with(" [CHARACTERIZATION ONLY]") == @limit.is_characterization
  claim not result.has('\n')

  proof name_has_no_line_break(@name)
  "{@name}: {@limit.line(@side, @unit)}"
}

// This repeats Row's fields, since JSON with a `format.Flat` can't be proved to read back.
data PlanRow is Json {
  name: Text,
  side: Side,
  value: Measure,
  spec_limit: Measure,
  band: Measure,
  unit: Text,
  mode: Mode,
}

fn Plan.rows(self) -> List<PlanRow> {
  @named_limits().map(named => PlanRow {
    name: named.name,
    side: named.side,
    value: named.limit.value,
    spec_limit: named.limit.spec_limit,
    band: named.limit.band,
    unit: "{named.unit}",
    mode: mode_of(named.limit.is_characterization),
  })
}

fn PlanRow.cells(self) -> List<Text> {
  [@name, @side.name, shortest(@value), shortest(@spec_limit), shortest(@band), @unit, @mode.name]
}

// Each of the plan's limits just once, in the plan's order, with a lower limit before its upper
// one.
spec fn Plan.expected_limits(self) -> List<NamedLimit> {
  @characteristics.flat_map(characteristic => limits_of(characteristic))
}

spec fn limits_of(characteristic: Characteristic) -> List<NamedLimit> {
  name = characteristic.name
  unit = characteristic.limits.unit
  var found = List<NamedLimit>()
  if characteristic.limits.lower is some(limit) {
    found = found + [NamedLimit { name, side: :lower, limit, unit }]
  }

  if characteristic.limits.upper is some(limit) {
    found = found + [NamedLimit { name, side: :upper, limit, unit }]
  }

  found
}

spec fn PlanRow.shows(self, named: NamedLimit) -> Bool {
  @name == named.name
    and @side == named.side
    and @value == named.limit.value
    and @spec_limit == named.limit.spec_limit
    and @band == named.limit.band
    and @unit == named.unit.text()
    and (@mode is :characterization) == named.limit.is_characterization
}
