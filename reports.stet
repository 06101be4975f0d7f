// What the reports of limits, plans and inspections share.

part of guardband

const characterization_mark = " [CHARACTERIZATION ONLY]"

fn marked(take text: Text, is_characterization: Bool) -> Text {
  if is_characterization { text + characterization_mark } else { text }
}

fn shortest(measure: Measure) -> Text {
  claim not result.has('\n')

  measure.text().without_trailing_zeros()
}

// The flag is a word and not a Bool, so that a row makes sense without its header.
type Mode = production | characterization

fn mode_of(is_characterization: Bool) -> Mode {
  if is_characterization { :characterization } else { :production }
}

// Every CSV report is written here.
fn for_spreadsheet(sheet: [List<Text>]) -> Text {
  proved require csv.has_valid_row_sizes(sheet)

  claim result.starts_with("\u{feff}")
  claim csv.rows(result, ',') returns found
    and found.size == sheet.size
    and every row in 0..found.size { reads_as(found[row], sheet[row]) }

  var writer = csv.Writer.for_people(',')
  for at, cells in sheet {
    invariant csv.is_written_table(writer.pending_text(), sheet[..at], ',', true)
    invariant writer.escapes_formulas() and writer.separator_byte() == ','

    spec before = writer.pending_text()
    writer.write_row(cells)
    proof csv.written_table_grows(writer.pending_text(), before, sheet, at, writer)
  }

  proof csv.written_table_reads_back(writer.pending_text(), sheet, ',', true)

  // Without a byte order mark, Excel garbles a unit such as °C.
  "\u{feff}" + writer.take_text()
}

spec fn mark_if(is_flagged: Bool) -> [u8] {
  if is_flagged { " [CHARACTERIZATION ONLY]" } else { "" }
}

// Whether a CSV reader found these cells, once any ' against formulas is taken off.
spec fn reads_as(found: [Text], cells: [[u8]]) -> Bool {
  found.size == cells.size
    and every column in 0..cells.size { csv.unescape_formula(found[column]) == cells[column] }
}
