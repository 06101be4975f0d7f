// Writes limits out. Each limit carries its own flag, so a line that's copied from a report can't
// leave the flag behind. There's no reader, since that would give a program widened limits without
// the marked call.

part of guardband

pub Limit is Shown {
  // The limit's value, as in "9.958" or "9.942 [CHARACTERIZATION ONLY]".
  fn text(self) -> Text uses nothing {
    claim result == shortest(@value) + mark_for(self)

    marked(shortest(@value), @is_characterization)
  }
}

pub Limits is Shown {
  // A line for each limit, as in "lower limit 9.958 mm (spec 9.95, band 0.008)".
  fn text(self) -> Text uses nothing {
    claim if @is_characterization() { result.ends_with(characterization_mark) }
    claim result.lines().size == @limit_count()
    claim if @lower is some(limit) { result.lines()[0] == line_for(limit, "lower", @unit) }
    claim if @upper is some(limit) {
      result.lines()[@limit_count() - 1] == line_for(limit, "upper", @unit)
    }

    // No line of a characterization report can be taken for a production limit, or the reverse.
    claim every line in result.lines() {
      line.ends_with(" [CHARACTERIZATION ONLY]") == @is_characterization()
    }

    proof if @lower is some(lower) and @upper is some(upper) {
      two_lines(lower.line(:lower, @unit), upper.line(:upper, @unit))
    }

    @sides().map(((side, limit)) => limit.line(side, @unit)).join("\n")
  }
}

// A JSON array with an object for each limit.
pub fn Limits.to_json(self) -> Text uses nothing {
  claim json.try_decode<List<Row>>(result) is some(rows) and @is_reported_by(rows)

  json.encode(@rows())
}

// CSV for a spreadsheet, with a header and then a row for each limit.
pub fn Limits.to_csv(self) -> Text uses nothing {
  spec expected = @expected_cells()
  claim result.starts_with("\u{feff}")
  claim csv.rows(result, ',') returns found
    and found.size == expected.size
    and every at, cells in expected { reads_as(found[at], cells) }

  for_spreadsheet(@cells())
}

fn Limits.cells(self) -> List<List<Text>> {
  spec expected = @expected_cells()
  claim result.size == expected.size and every row in 0..result.size {
    result[row].size == 6 and every column in 0..6 { result[row][column] == expected[row][column] }
  }

  header: List<Text> = ["side", "value", "spec_limit", "band", "unit", "mode"]
  [header] + @rows().map(row => row.cells())
}

fn Row.cells(self) -> List<Text> {
  [@side.name, shortest(@value), shortest(@spec_limit), shortest(@band), @unit, @mode.name]
}

type Side = lower | upper

data Row is Json {
  side: Side,
  value: Measure,
  spec_limit: Measure,
  band: Measure,
  unit: Text,
  mode: Mode,
}

fn Limits.rows(self) -> List<Row> {
  @sides().map(((side, limit)) => Row {
    side,
    value: limit.value,
    spec_limit: limit.spec_limit,
    band: limit.band,
    unit: "{@unit}",
    mode: mode_of(limit.is_characterization),
  })
}

fn Limits.sides(self) -> List<(Side, Limit)> {
  var sides = List<(Side, Limit)>()
  if @lower is some(limit) { sides.push((:lower, limit)) }
  if @upper is some(limit) { sides.push((:upper, limit)) }
  sides
}

fn Limit.line(self, side: Side, unit: Unit) -> Text {
  claim result == line_for(self, side.name, unit)
  claim result.ends_with(" [CHARACTERIZATION ONLY]") == @is_characterization
  claim is_one_line(result)

  proof if unit is :other(name) { name_has_no_line_break(name) }
  details = "spec {shortest(@spec_limit)}, band {shortest(@band)}"
  marked("{side} limit {shortest(@value)} {unit} ({details})", @is_characterization)
}

// Whether there's just one row for each limit, with its numbers, its unit and its flag.
spec fn Limits.is_reported_by(self, rows: [Row]) -> Bool {
  rows.size == @limit_count()
    and (if @lower is some(limit) { rows[0].shows(:lower, limit, @unit) })
    and (if @upper is some(limit) { rows[rows.size - 1].shows(:upper, limit, @unit) })
}

spec fn Row.shows(self, side: Side, limit: Limit, unit: Unit) -> Bool {
  @side == side
    and @value == limit.value
    and @spec_limit == limit.spec_limit
    and @band == limit.band
    and @unit == unit.text()
    and (@mode is :characterization) == limit.is_characterization
}

spec fn Limits.limit_count(self) -> Int {
  if @lower is none or @upper is none { 1 } else { 2 }
}

// A limit's line in the text report.
spec fn line_for(limit: Limit, side: [u8], unit: Unit) -> [u8] {
  side
    + " limit "
    + shortest(limit.value)
    + " "
    + unit.text()
    + " (spec "
    + shortest(limit.spec_limit)
    + ", band "
    + shortest(limit.band)
    + ")"
    + mark_for(limit)
}

spec fn mark_for(limit: Limit) -> [u8] { mark_if(limit.is_characterization) }

// The CSV's header, and then a row for each limit that ends with its flag.
spec fn Limits.expected_cells(self) -> [[[u8]]] {
  var rows: [[[u8]]] = [["side", "value", "spec_limit", "band", "unit", "mode"]]
  if @lower is some(limit) { rows = rows + [cells_for(limit, "lower", @unit)] }
  if @upper is some(limit) { rows = rows + [cells_for(limit, "upper", @unit)] }
  rows
}

spec fn cells_for(limit: Limit, side: [u8], unit: Unit) -> [[u8]] {
  mode: [u8] = if limit.is_characterization { "characterization" } else { "production" }
  [side, shortest(limit.value), shortest(limit.spec_limit), shortest(limit.band), unit.text(), mode]
}
