// A program may keep its gauges in files of its own, in any format. units.tests has the spellings
// of their units, and demo/saved_files.tests has README.md's readers.
import bytes
import codec
import csv { Csv }
import format
import guardband { Gauge }
import json
import ./helpers { Instrument }

test "a gauge that was saved before gauges had units still opens" {
  saved = Instrument { gauge: Gauge { uncertainty: 0.008 } }
  old_json = `{"gauge":{"uncertainty":0.008000000,"coverage_factor":2.000000000}}`
  expect json.decode<Instrument>(old_json) == saved and json.encode(saved) == old_json

  old_bytes = codec.from_hex("81a9a1822c30c07f1a00127a1b00943577") else panic("it's hex")
  expect bytes.try_decode<Instrument>(old_bytes) == saved
}

test "any gauge reads back with its unit" (gauge: Gauge) {
  saved = Instrument { gauge }
  expect json.decode<Instrument>(json.encode(saved)) == saved
  expect bytes.try_decode<Instrument>(bytes.encode(saved)) == saved
}

data Row is Csv { id: Text, gauge: format.Flat<Gauge> }

test "gauges are written as bytes and CSV just as earlier versions wrote them" {
  (gauge, hex, cells): (Gauge, Str, Str) = each(
    (
      Gauge { uncertainty: 0.008 },
      "81a9a1832c30c07fb2f21a00127a1b00943577e0",
      "0.008000000,2.000000000,",
    ),
    (
      Gauge { uncertainty: 8, coverage_factor: 1, unit: :inch },
      "81a9a1832c30c07fb2f21c0050d6dc011b00ca9a3b42696e",
      "8.000000000,1.000000000,in",
    ),
  )

  expect codec.hex(bytes.encode(Instrument { gauge })) == hex

  var writer = csv.Writer.for_programs(',', line_ending: :lf)
  writer.write_header<Row>()
  writer.write_record(Row { id: "A", gauge: format.Flat(gauge) })
  expect writer.take_text() == "id,uncertainty,coverage_factor,unit\nA,{cells}\n"
}

test "any gauge prints its numbers, and then any unit as it's saved" (gauge: Gauge) {
  numbers = "uncertainty: {gauge.uncertainty}, coverage_factor: {gauge.coverage_factor}"
  if json.parse(json.encode(gauge)).at("unit").opt_text() is some(unit) {
    expect "{gauge}" == "Gauge \{ {numbers}, unit: {unit} }"
  } else {
    expect "{gauge}" == "Gauge \{ {numbers} }"
  }
}
