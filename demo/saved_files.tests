import guardband { Measure }

const shaft = Tolerance { lower: 9.95, upper: 10.05, unit: :mm }

test "a tolerance or a gauge opens from JSON" {
  expect read_tolerance(`{"lower":9.95,"upper":10.05,"unit":"mm"}`) == shaft
  expect read_gauge(`{"uncertainty":0.008}`)
    == Gauge { uncertainty: 0.008, coverage_factor: 2, unit: none }

  gauge = read_gauge(`{"uncertainty":8,"unit":"um","coverage_factor":1}`)
  limits = guardband.tighten(shaft, gauge, :false_accept_risk(0.02)).rounded_to(0.001)
  expect limits.lower?.value == 9.967 and limits.upper?.value == 10.033
}

test "a tolerance with a misspelled key is refused" {
  expect read_tolerance(`{"Lower":9.95,"upper":10.05,"unit":"mm"}`) fails json.Error { .. }
}

test "a gauge with a misspelled key is refused" {
  text = each(`{"uncertainty":8,"unit":"um","k":1}`, `{"uncertainty":0.008,"Unit":"mm"}`)
  expect read_gauge(text) fails json.Error { .. }
}

// The accept limit that each instrument gives for an upper limit of 50 µm.
fn accept_limits(text: Str) -> List<Measure?> {
  tolerance = Tolerance { upper: 50, unit: :um }
  read_csv<Instrument>(text).map(instrument => {
    guardband.tighten(tolerance, instrument.gauge.value, :fraction(1)).upper?.value
  })
}

test "a CSV's gauge is in the unit that its cell gives, or in the tolerance's if that's empty" {
  expect accept_limits("id,uncertainty,coverage_factor,unit\nA,0.008,2,mm\nA,8,2,\n") == [42, 42]
}

test "a CSV with a misspelled heading is refused" {
  heading = each("Unit", "units")
  expect accept_limits("id,uncertainty,coverage_factor,{heading}\nA,0.008,2,mm\n") fails _
}

test "a CSV from before gauges had units is refused" {
  expect accept_limits("id,uncertainty,coverage_factor\nA,8,2\n") fails csv.RecordError {
    column: "unit",
    ..,
  }
}
