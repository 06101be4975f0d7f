import guardband { Characteristic, Measure, Name, Plan }
import /tests/helpers { micrometer, shaft, values }

test "a tolerance or a gauge opens from JSON" {
  expect read_tolerance(`{"lower":9.95,"upper":10.05,"unit":"mm"}`) == shaft
  expect read_gauge(`{"uncertainty":0.008}`)
    == Gauge { uncertainty: 0.008, coverage_factor: 2, unit: none }

  gauge = read_gauge(`{"uncertainty":8,"unit":"um","coverage_factor":1}`)
  limits = guardband.tighten(shaft, gauge, :false_accept_risk(0.02)).rounded_to(0.001)
  expect limits.lower?.value == 9.967 and limits.upper?.value == 10.033
}

test "a tolerance with a misspelled key is refused" {
  expect read_tolerance(`{"Lower":9.95,"upper":10.05,"unit":"mm"}`) fails json.Error { .. }
}

test "a gauge with a misspelled key is refused" {
  text = each(`{"uncertainty":8,"unit":"um","k":1}`, `{"uncertainty":0.008,"Unit":"mm"}`)
  expect read_gauge(text) fails json.Error { .. }
}

test "a gauge with a number that's out of range, or a tolerance with no unit, is refused" {
  text = each(`{"uncertainty":-8,"unit":"um"}`, `{"uncertainty":8,"coverage_factor":0}`)
  expect read_gauge(text) fails json.Error { .. }
  expect read_tolerance(`{"lower":9.95,"upper":10.05}`) fails json.Error { .. }
}

test "a tolerance that's out of order opens, and is refused when it's tightened" {
  backward = read_tolerance(`{"lower":10.05,"upper":9.95,"unit":"mm"}`)
  expect guardband.tighten(backward, micrometer, :fraction(1)) fails :spec_out_of_order
}

test "a limit that's null is no limit" {
  tolerance = read_tolerance(`{"lower":null,"upper":10.05,"unit":"mm"}`)
  expect tolerance.lower is none
  expect values(guardband.tighten(tolerance, micrometer, :fraction(1))) == (none, 10.042)
}

test "a CSV of features and a saved gauge make a plan" {
  gauge = read_gauge(`{"uncertainty":12.7,"unit":"µm"}`)
  features = read_csv<Feature>("""
    name,lower,upper,unit,ends_at_zero
    bore,0.498,0.502,inch,false
    flatness,,0.05,mm,true
    """)

  plan = Plan.new(features.map(feature => Characteristic {
    name: Name.of(feature.name) else panic("it's a name"),
    limits: guardband.tighten(feature.tolerance.value, gauge, :fraction(1)),
  }))

  expect "{plan}" == """
    bore: lower limit 0.4985 in (spec 0.498, band 0.0005)
    bore: upper limit 0.5015 in (spec 0.502, band 0.0005)
    flatness: upper limit 0.0373 mm (spec 0.05, band 0.0127)
    """
}

test "a spreadsheet's CSV opens, whatever the order of its columns" {
  text = "\u{feff}unit,id,coverage_factor,uncertainty\r\nmm,A,2,0.008\r\n"
  expect read_csv<Instrument>(text).map(row => row.gauge.value)
    == [Gauge { uncertainty: 0.008, coverage_factor: 2, unit: :mm }]
}

test "a CSV with no coverage factor, a row that's cut short or a repeated column is refused" {
  text = each(
    "id,uncertainty,coverage_factor,unit\nA,0.008,,mm\n",
    "id,uncertainty,coverage_factor,unit\nA,0.008,2\n",
    "id,uncertainty,coverage_factor,unit,unit\nA,0.008,2,mm,mm\n",
  )

  expect read_csv<Instrument>(text) fails _
}

// The accept limit that each instrument gives for an upper limit of 50 µm.
fn accept_limits(text: Str) -> List<Measure?> {
  tolerance = Tolerance { upper: 50, unit: :um }
  read_csv<Instrument>(text).map(instrument => {
    guardband.tighten(tolerance, instrument.gauge.value, :fraction(1)).upper?.value
  })
}

test "a CSV's gauge is in the unit that its cell gives, or in the tolerance's if that's empty" {
  expect accept_limits("id,uncertainty,coverage_factor,unit\nA,0.008,2,mm\nA,8,2,\n") == [42, 42]
}

test "a CSV with a misspelled heading is refused" {
  heading = each("Unit", "units")
  expect accept_limits(
    "id,uncertainty,coverage_factor,{heading}\nA,0.008,2,mm\n"
  ) fails UnknownHeading { .. }
}

test "a CSV from before gauges had units is refused" {
  expect accept_limits("id,uncertainty,coverage_factor\nA,8,2\n") fails csv.RecordError {
    column: "unit",
    ..,
  }
}

test "that CSV opens once it has a unit column, even in a program that only calls csv.decode" {
  text = "id,uncertainty,coverage_factor,unit\nA,8,2,\n"
  expect csv.decode<Instrument>(text, ',').map(row => row.gauge.value) == [Gauge { uncertainty: 8 }]
}

type Slip = capitals | plural | space | other(Text)

fn Slip.spell(self, name: Str) -> Text {
  match self {
    :capitals => name.upper_ascii()
    :plural => "{name}s"
    :space => " {name}"
    :other(text) => text
  }
}

const tolerance_keys: List<Text> = ["lower", "upper", "unit", "ends_at_zero"]
const gauge_keys: List<Text> = ["uncertainty", "coverage_factor", "unit"]

// The JSON object, with the key `name` misspelled. If it has no such key, it gains a wrong one.
fn misspell_key(object: Str, name: Str, wrong: Str) -> Text {
  if object.contains("\"{name}\":") { return object.replace("\"{name}\":", "{json.quote(wrong)}:") }
  "\{{json.quote(wrong)}:1,{object[1..]}"
}

test "any tolerance opens from JSON, unless any key is misspelled" (
  tolerance: Tolerance,
  slip: Slip,
) {
  saved = json.encode(tolerance)
  expect read_tolerance(saved) == tolerance

  for name in tolerance_keys {
    wrong = slip.spell(name)
    if tolerance_keys.has(wrong) { continue }
    expect read_tolerance(misspell_key(saved, name, wrong)) fails json.Error { .. }
  }
}

test "any gauge opens from JSON, unless any key is misspelled" (gauge: Gauge, slip: Slip) {
  saved = json.encode(gauge)
  expect read_gauge(saved) == gauge

  for name in gauge_keys {
    wrong = slip.spell(name)
    if gauge_keys.has(wrong) { continue }
    expect read_gauge(misspell_key(saved, name, wrong)) fails json.Error { .. }
  }
}

fn sheet(headings: [Text], cells: [Text]) -> Text {
  var writer = csv.Writer.for_programs(',')
  writer.write_row(headings)
  writer.write_row(cells)
  writer.take_text()
}

fn expect_only_right_headings_open<Row: Csv + Owned + Equal>(row: Row, slip: Slip) {
  var writer = csv.Writer.for_programs(',')
  writer.write_header<Row>()
  writer.write_record(row)
  saved = writer.take_text()
  expect read_csv<Row>(saved) is [opened] and opened == row

  [headings, cells] = csv.rows(saved, ',') else panic("it has a header and a row")
  for at, heading in headings {
    wrong = slip.spell(heading)
    if headings.has(wrong) { continue }
    var misspelled = copy headings
    misspelled[at] = wrong
    expect read_csv<Row>(sheet(misspelled, cells)) fails _

    // Someone who's told that the column is missing may well add an empty one.
    expect read_csv<Row>(sheet(misspelled + [heading], cells + [""])) fails _
  }
}

test "any tolerance opens from a CSV, unless any heading is misspelled" (
  tolerance: Tolerance,
  slip: Slip,
) {
  expect_only_right_headings_open(Feature { name: "A", tolerance: format.Flat(tolerance) }, slip)
}

test "any gauge opens from a CSV, unless any heading is misspelled" (gauge: Gauge, slip: Slip) {
  expect_only_right_headings_open(Instrument { id: "A", gauge: format.Flat(gauge) }, slip)
}
