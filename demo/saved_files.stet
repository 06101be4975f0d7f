// Reads saved tolerances and gauges as README.md shows.
import csv { Csv }
import format
import guardband { Gauge, Tolerance }
import json

fn read_tolerance(text: Str) -> Tolerance { json.decode_strict<Tolerance>(text) }
fn read_gauge(text: Str) -> Gauge { json.decode_strict<Gauge>(text) }

// The columns are name, lower, upper, unit and ends_at_zero.
data Feature is Csv { name: Text, tolerance: format.Flat<Tolerance> }

// The columns are id, uncertainty, coverage_factor and unit.
data Instrument is Csv { id: Text, gauge: format.Flat<Gauge> }

data UnknownHeading { heading: Text }

// Call this as `read_csv<Feature>(text)` or `read_csv<Instrument>(text)`.
fn read_csv<Row: Csv + Owned>(text: Str) -> List<Row> {
  for heading in csv.named_reader(text, ',').names {
    if not csv.column_names<Row>().has(heading) { fail UnknownHeading { heading } }
  }

  csv.decode<Row>(text, ',')
}
