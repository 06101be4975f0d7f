// Inspects a part with 10,000 characteristics and 100,000 readings, and writes all of the reports.
import guardband { Characteristic, Gauge, Name, Plan, Reading, Tolerance }

fn main() -> u8 {
  started = Clock.monotonic()
  diameter = Tolerance { lower: 9.95, upper: 10.05, unit: :mm }
  limits = guardband.tighten(diameter, Gauge { uncertainty: 0.008 }, :fraction(1))
  names = List<Name>.filled_by(10_000, at => "diameter {at}")
  plan = Plan.new(names.map(name => Characteristic { name, limits }))

  var readings = List<Reading>()
  for _ in 0..10 {
    for name in reverse names { readings.push(Reading { name, value: 10, unit: :mm }) }
  }

  inspection = plan.inspect("SN-1", readings)
  is_right = inspection.verdict is :accept
    and "{inspection}".lines().size == 100_001
    and inspection.to_csv().lines().size == 100_001
    and inspection.to_json().count(`"finding":"accept"`) == 100_000
    and "{plan}".lines().size == 20_000
    and plan.to_csv().lines().size == 20_001
    and plan.to_json().count(`"name":`) == 20_000

  took = Clock.monotonic() - started
  Console.print("It took {took}, and the answers were {if is_right { "right" } else { "wrong" }}.")
  if is_right and took < 10s { 0 } else { 1 }
}
