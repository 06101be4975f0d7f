// Writes limits out. Each limit carries its own flag, so a line that's copied from a report can't
// leave the flag behind. There's no reader, since that would give a program widened limits without
// the marked call.

part of guardband

pub Limit is Shown {
  // The limit's value, as in "9.958" or "9.942 [CHARACTERIZATION ONLY]".
  fn text(self) -> Text uses nothing {
    claim result == shortest(@value) + mark_if(@is_characterization)

    marked(shortest(@value), @is_characterization)
  }
}

pub Limits is Shown {
  // A line for each limit, as in "lower limit 9.958 mm (spec 9.95, band 0.008)".
  fn text(self) -> Text uses nothing {
    spec expected = @expected_rows(none)
    claim if @is_characterization() { result.ends_with(characterization_mark) }
    claim result.lines().size == expected.size
    claim every at, row in expected { result.lines()[at] == line_for(row) }

    // No line of a characterization report can be taken for a production limit, or the reverse.
    claim every line in result.lines() {
      line.ends_with(" [CHARACTERIZATION ONLY]") == @is_characterization()
    }

    rows = @rows(none)
    proof if rows.size == 2 { two_lines(rows[0].line(), rows[1].line()) }
    rows.map(row => row.line()).join("\n")
  }
}

// A JSON array with an object for each limit.
pub fn Limits.to_json(self) -> Text uses nothing {
  claim json.try_decode<List<Row>>(result) is some(rows) and rows == @expected_rows(none)

  json.encode(@rows(none))
}

// CSV for a spreadsheet, with a header and then a row for each limit.
pub fn Limits.to_csv(self) -> Text uses nothing {
  spec expected = @expected_rows(none)
  claim result.starts_with("\u{feff}")
  claim csv.rows(result, ',') returns found
    and found.size == 1 + expected.size
    and reads_as(found[0], ["side", "value", "spec_limit", "band", "unit", "mode"])
    and every at, row in expected { reads_as(found[1 + at], cells_for(row)) }

  header: List<Text> = ["side", "value", "spec_limit", "band", "unit", "mode"]
  for_spreadsheet([header] + @rows(none).map(row => row.cells()))
}

type Side = lower | upper

// A limit as every report gives it: a line of text, a JSON object or a CSV row. Only a plan's rows
// have a name, and JSON leaves out one that's none.
type Row {
  name: Name? = none,
  side: Side,
  value: Measure,
  spec_limit: Measure,
  band: Measure,
  unit: Text,
  mode: Mode,
}
  claim not @unit.has('\n')

Row is Json

fn Limits.rows(self, name: read Name?) -> List<Row> {
  claim identical(result, @expected_rows(name))

  var rows = List<Row>()
  if @lower is some(limit) { rows.push(limit.row(name, :lower, @unit)) }
  if @upper is some(limit) { rows.push(limit.row(name, :upper, @unit)) }
  rows
}

fn Limit.row(self, name: read Name?, side: Side, unit: Unit) -> Row {
  proof if unit is :other(unit_name) { name_has_no_line_break(unit_name) }
  Row {
    name,
    side,
    value: @value,
    spec_limit: @spec_limit,
    band: @band,
    unit: unit.text(),
    mode: mode_of(@is_characterization),
  }
}

fn Row.line(self) -> Text {
  claim result == line_for(self)
  claim result.ends_with(" [CHARACTERIZATION ONLY]") == (@mode is :characterization)
  claim not result.has('\n')
  claim if @name is none { is_one_line(result) }

  proof if @name is some(name) { name_has_no_line_break(name) }
  prefix = if @name is some(name) { "{name}: " } else { "" }
  (value, spec_limit, band) = (shortest(@value), shortest(@spec_limit), shortest(@band))
  line = "{prefix}{@side} limit {value} {@unit} (spec {spec_limit}, band {band})"
  marked(line, @mode is :characterization)
}

fn Row.cells(self) -> List<Text> {
  (value, spec_limit, band) = (shortest(@value), shortest(@spec_limit), shortest(@band))
  if @name is some(name) {
    [name, @side.name, value, spec_limit, band, @unit, @mode.name]
  } else {
    [@side.name, value, spec_limit, band, @unit, @mode.name]
  }
}

// What follows says what the reports should hold. It repeats the code above on purpose, since one
// slip in anything that they shared would change both a report and the claims that check it.

// A row for each limit, with a lower limit before its upper one.
spec fn Limits.expected_rows(self, name: Name?) -> List<Row> {
  var rows = List<Row>()
  if @lower is some(limit) { rows = rows + [row_for(name, :lower, limit, @unit)] }
  if @upper is some(limit) { rows = rows + [row_for(name, :upper, limit, @unit)] }
  rows
}

spec fn row_for(name: Name?, side: Side, limit: Limit, unit: Unit) -> Row {
  // With a claim of its own, this is shown to be a valid Row just once, and not at each use.
  claim not result.unit.has('\n')

  proof if unit is :other(unit_name) { name_has_no_line_break(unit_name) }

  Row {
    name,
    side,
    value: limit.value,
    spec_limit: limit.spec_limit,
    band: limit.band,
    unit: unit.text(),
    mode: if limit.is_characterization { :characterization } else { :production },
  }
}

spec fn line_for(row: Row) -> [u8] {
  prefix: [u8] = if row.name is some(name) { name + ": " } else { "" }
  prefix
    + side_word(row.side)
    + " limit "
    + shortest(row.value)
    + " "
    + row.unit
    + " (spec "
    + shortest(row.spec_limit)
    + ", band "
    + shortest(row.band)
    + ")"
    + mark_if(row.mode is :characterization)
}

spec fn cells_for(row: Row) -> [[u8]] {
  mode: [u8] = if row.mode is :characterization { "characterization" } else { "production" }
  cells: [[u8]] = [
    side_word(row.side),
    shortest(row.value),
    shortest(row.spec_limit),
    shortest(row.band),
    row.unit,
    mode,
  ]
  if row.name is some(name) { [name] + cells } else { cells }
}

spec fn side_word(side: Side) -> [u8] {
  if side is :lower { "lower" } else { "upper" }
}
