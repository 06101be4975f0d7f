// A program that uses the package. It works out accept limits for a shaft that's drawn as
// 10 ± 0.05 mm, and measured with a micrometer that shows thousandths. Then it inspects one.
import guardband { Characteristic, Gauge, Plan, Reading, Tolerance }

fn main() {
  shaft = Tolerance { lower: 9.95, upper: 10.05, unit: :mm }
  micrometer = Gauge { uncertainty: 8, unit: :um }

  limits = guardband.tighten(shaft, micrometer, :false_accept_risk(0.02)).rounded_to(0.001)
  Console.print("For a 2% false-accept risk:\n{limits}")
  Console.print("A reading of 10.045: {limits.judge(10.045)}")
  Console.print("\nFor a gauge that reads in inches:\n{limits.in_unit(:inch).rounded_to(0.0001)}")

  ruler = Gauge { uncertainty: 0.5 }
  _ = guardband.tighten(shaft, ruler, :fraction(1)) catch refusal {
    Console.print("\nA ruler is refused: {refusal}")
  }

  study = guardband.widen_for_characterization(shaft, micrometer, 0.5)
  Console.print("\nFor a gauge study:\n{study}")
  Console.print("A reading of 10.052: {study.judge(10.052)}")

  flatness = Tolerance { upper: 0.05, unit: :mm, ends_at_zero: true }
  plan = Plan.new([
    Characteristic { name: "diameter", limits },
    Characteristic {
      name: "flatness",
      limits: guardband.tighten(flatness, micrometer, :fraction(1)),
    },
  ])

  inspection = plan.inspect("SN-1", [
    Reading { name: "diameter", value: 10.045, unit: :mm },
    Reading { name: "flatness", value: 12, unit: :um },
  ])

  Console.print("\nFor a whole part:\n{plan}\n\n{inspection}")
}
