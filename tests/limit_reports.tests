// The text, JSON and CSV of limits, with only the names that an importer sees.
import csv
import guardband { Gauge, Limits, Measure, Tolerance, Unit, UnitName }
import json
import ./helpers { micrometer, shaft, unitless_gauge }

test "the text report has a line for each limit" {
  expect "{guardband.tighten(shaft, micrometer, :fraction(1))}" == """
    lower limit 9.958 mm (spec 9.95, band 0.008)
    upper limit 10.042 mm (spec 10.05, band 0.008)
    """

  torque = guardband.tighten(
    Tolerance { lower: 20, unit: :other("N·m") },
    Gauge { uncertainty: 10 },
    :fraction(1),
  )
  expect "{torque}" == "lower limit 30 N·m (spec 20, band 10)"
  expect torque.lower is some(limit) and "{limit}" == "30"
}

test "each widened limit is marked in text, even when it's printed alone" {
  limits = guardband.widen_for_characterization(shaft, micrometer, 1)
  expect "{limits}" == """
    lower limit 9.942 mm (spec 9.95, band -0.008) [CHARACTERIZATION ONLY]
    upper limit 10.058 mm (spec 10.05, band -0.008) [CHARACTERIZATION ONLY]
    """

  expect limits.upper is some(limit) and "{limit}" == "10.058 [CHARACTERIZATION ONLY]"
}

test "a unit's name can't push the mark onto another line, or hide it" {
  expect UnitName.of(each("mm\n", "mm\r", "mm\u{1b}[8m", "mm\u{202e}", "mm\u{2028}")) is none
}

test "JSON gives each limit's mode" {
  flatness = Tolerance { upper: 0.05, unit: :inch }
  expect guardband.tighten(flatness, unitless_gauge, :fraction(1)).to_json()
    == `[{"side":"upper","value":0.042000000,"spec_limit":0.050000000,"band":0.008000000,`
      + `"unit":"in","mode":"production"}]`
  expect guardband.widen_for_characterization(flatness, unitless_gauge, 1).to_json()
    == `[{"side":"upper","value":0.058000000,"spec_limit":0.050000000,"band":-0.008000000,`
      + `"unit":"in","mode":"characterization"}]`
}

test "CSV gives each limit's mode" {
  expect guardband.tighten(shaft, micrometer, :fraction(1)).to_csv().lines() == [
    "side,value,spec_limit,band,unit,mode",
    "lower,9.958,9.95,0.008,mm,production",
    "upper,10.042,10.05,0.008,mm,production",
  ]

  // The writer quotes a row that has a minus sign, so these are compared as cells.
  expect csv.rows(guardband.widen_for_characterization(shaft, micrometer, 1).to_csv(), ',') == [
    ["side", "value", "spec_limit", "band", "unit", "mode"],
    ["lower", "9.942", "9.95", "-0.008", "mm", "characterization"],
    ["upper", "10.058", "10.05", "-0.008", "mm", "characterization"],
  ]
}

test "CSV starts with the byte order mark that Excel needs to show a unit such as N·m" {
  torque =
    guardband.tighten(Tolerance { upper: 20, unit: :other("N·m") }, unitless_gauge, :fraction(1))
  expect torque.to_csv()
    == "\u{feff}side,value,spec_limit,band,unit,mode\r\nupper,19.992,20,0.008,N·m,production\r\n"
}

test "a unit's name can't shift a CSV row's cells, or run as a formula" {
  tolerance = Tolerance { upper: 1, unit: :other(`=A1,"production"`) }
  rows = csv.rows(guardband.widen_for_characterization(tolerance, unitless_gauge, 1).to_csv(), ',')
  expect rows[1] == ["upper", "1.008", "1", "-0.008", `'=A1,"production"`, "characterization"]
}

test "a limit that's alone has its flag in every report, in every unit" {
  unit: Unit = each(:m, :mm, :um, :inch, :thou, :other("N·m"), :other(""), :other("production"))
  tolerance = each(Tolerance { lower: 1, unit }, Tolerance { upper: 1, unit })
  is_widened = each(false, true)
  limits = if is_widened {
    guardband.widen_for_characterization(tolerance, unitless_gauge, 1)
  } else {
    guardband.tighten(tolerance, unitless_gauge, :fraction(1))
  }

  mode = if is_widened { "characterization" } else { "production" }
  expect "{limits}".lines().map(line => line.ends_with(" [CHARACTERIZATION ONLY]")) == [is_widened]
  expect csv.rows(limits.to_csv(), ',').map(row => row[5]) == ["mode", mode]
  expect limits.to_json().ends_with(`"mode":"` + mode + `"}]`)
}

type Conversion = rounded_to(u16) | in_unit(Unit)

fn Conversion.apply(self, limits: Limits) -> Limits {
  match self {
    :rounded_to(step) => limits.rounded_to(Measure.units(Int(step) + 1))
    :in_unit(unit) => limits.in_unit(unit)
  }
}

test "after any conversions, every report flags the limits just if they were widened" (
  unit: Unit,
  is_widened: Bool,
  conversions: List<Conversion>,
) {
  tolerance = Tolerance { lower: -1, upper: 2, unit }
  var limits = if is_widened {
    guardband.widen_for_characterization(tolerance, unitless_gauge, 1)
  } else {
    guardband.tighten(tolerance, unitless_gauge, :fraction(1))
  }

  // A conversion that's refused leaves the caller with the limits that it had.
  for conversion in conversions {
    limits = conversion.apply(limits) catch _ { continue }
  }

  mode = if is_widened { "characterization" } else { "production" }
  expect "{limits}".lines().map(line => line.ends_with(" [CHARACTERIZATION ONLY]"))
    == [is_widened, is_widened]
  expect csv.rows(limits.to_csv(), ',').map(row => row[5]) == ["mode", mode, mode]

  report = json.parse(limits.to_json())
  expect report.root().item(each(0, 1)).at("mode").text() == mode
}
