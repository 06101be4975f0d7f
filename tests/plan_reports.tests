// The text, JSON and CSV of a plan, with only the names that an importer sees.
import csv
import ./helpers { plan_named, plan_with, shaft_plan, tightened_diameter, widened_diameter }

test "a plan's text has a line for each limit, after its name" {
  expect "{shaft_plan()}" == """
    diameter: lower limit 9.958 mm (spec 9.95, band 0.008)
    diameter: upper limit 10.042 mm (spec 10.05, band 0.008)
    flatness: upper limit 0.042 mm (spec 0.05, band 0.008)
    torque: lower limit 12.5 N·m (spec 12, band 0.5)
    """
}

test "a plan's CSV has a row for each limit, with its name first" {
  expect shaft_plan().to_csv()
    == "\u{feff}name,side,value,spec_limit,band,unit,mode\r\n"
      + "diameter,lower,9.958,9.95,0.008,mm,production\r\n"
      + "diameter,upper,10.042,10.05,0.008,mm,production\r\n"
      + "flatness,upper,0.042,0.05,0.008,mm,production\r\n"
      + "torque,lower,12.5,12,0.5,N·m,production\r\n"
}

test "a plan's JSON has the objects of its limits, each with its name first" {
  plan = plan_with(each(tightened_diameter(), widened_diameter()))
  objects = plan.characteristics.map(characteristic => {
    own = characteristic.limits.to_json().trim_prefix("[").trim_suffix("]")
    own.replace(`{`, `{"name":"` + characteristic.name + `",`)
  })

  expect plan.to_json() == "[{objects.join(",")}]"
}

test "a plan marks just its widened limits, however they were rounded or converted" {
  plan = plan_with(widened_diameter().in_unit(:um).rounded_to(10))
  expect "{plan}" == """
    diameter: lower limit 9950 um (spec 9950, band 0) [CHARACTERIZATION ONLY]
    diameter: upper limit 10050 um (spec 10050, band 0) [CHARACTERIZATION ONLY]
    flatness: upper limit 0.042 mm (spec 0.05, band 0.008)
    torque: lower limit 12.5 N·m (spec 12, band 0.5)
    """

  expect csv.rows(plan.to_csv(), ',').map(row => row[6])
    == ["mode", "characterization", "characterization", "production", "production"]
}

test "a name can't shift the cells of a plan's CSV, or run as a formula" {
  rows = csv.rows(plan_named([`=A1,"B"`]).to_csv(), ',')
  expect rows[1] == [`'=A1,"B"`, "lower", "9.958", "9.95", "0.008", "mm", "production"]
}
