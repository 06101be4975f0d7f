// Writes a plan out. Each report is that of its limits, with a name in front of each line or row.

part of guardband

pub Plan is Shown {
  // A line for each limit, as in "diameter: lower limit 9.958 mm (spec 9.95, band 0.008)".
  fn text(self) -> Text uses nothing {
    spec found = result.parts('\n')
    spec expected = @expected_rows()
    claim found.size == expected.size
    claim every at, row in expected { found[at] == line_for(row) }

    // No name or unit can make a line look marked when it isn't, or the reverse.
    claim every at, row in expected {
      found[at].ends_with(" [CHARACTERIZATION ONLY]") == (row.mode is :characterization)
    }

    lines = @rows().map(row => row.line())
    lines.join("\n")
  }
}

// A JSON array with an object for each limit.
pub fn Plan.to_json(self) -> Text uses nothing {
  claim json.try_decode<List<Row>>(result) is some(rows) and rows == @expected_rows()

  json.encode(@rows())
}

// CSV for a spreadsheet, with a header and then a row for each limit.
pub fn Plan.to_csv(self) -> Text uses nothing {
  spec expected = @expected_rows()
  claim result.starts_with("\u{feff}")
  claim csv.rows(result, ',') returns found
    and found.size == 1 + expected.size
    and reads_as(found[0], ["name", "side", "value", "spec_limit", "band", "unit", "mode"])
    and every at, row in expected { reads_as(found[1 + at], cells_for(row)) }

  header: List<Text> = ["name", "side", "value", "spec_limit", "band", "unit", "mode"]
  for_spreadsheet([header] + @rows().map(row => row.cells()))
}

fn Plan.rows(self) -> List<Row> {
  claim identical(result, @expected_rows())
  claim result.size > 0

  @characteristics.flat_map(characteristic => characteristic.limits.rows(characteristic.name))
}

// Each of the plan's limits just once, under its name and in the plan's order.
spec fn Plan.expected_rows(self) -> List<Row> {
  @characteristics.flat_map(
    characteristic => characteristic.limits.expected_rows(characteristic.name)
  )
}
