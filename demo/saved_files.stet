// Reads saved tolerances and gauges as README.md shows.
import csv { Csv }
import format
import guardband { Gauge, Tolerance }
import json { Json }

data SavedTolerance is Json { tolerance: format.Flat<Tolerance> }
data SavedGauge is Json { gauge: format.Flat<Gauge> }

fn read_tolerance(text: Str) -> Tolerance { json.decode<SavedTolerance>(text).tolerance.value }
fn read_gauge(text: Str) -> Gauge { json.decode<SavedGauge>(text).gauge.value }

// The columns are name, lower, upper, unit and ends_at_zero.
data Feature is Csv { name: Text, tolerance: format.Flat<Tolerance> }

// The columns are id, uncertainty, coverage_factor and unit.
data Instrument is Csv { id: Text, gauge: format.Flat<Gauge> }

fn read_csv<Row: Csv + Owned>(text: Str) -> List<Row> {
  csv.decode<Row>(text, ',', csv.RecordOptions { allow_missing: ["unit"] })
}
