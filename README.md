# guardband
A Stet package that turns a drawing's spec limits into the accept limits that operators use at the gauge. It moves each limit inward by a band that allows for measurement uncertainty, and refuses if that leaves no window. One marked call widens limits instead, for gauge characterization, and a program can forbid it.

Add it to your program with `stet add DIR quality/guardband`, where DIR is this folder. It needs no grants.

```stet
import quality/guardband { Gauge, Tolerance }

fn main() {
  shaft = Tolerance { lower: 9.95, upper: 10.05, unit: :mm }
  micrometer = Gauge { uncertainty: 0.008 }
  limits = guardband.tighten(shaft, micrometer, :false_accept_risk(0.02)).rounded_to(0.001)
  Console.print("{limits}")
}
```
```text
lower limit 9.959 mm (spec 9.95, band 0.009)
upper limit 10.041 mm (spec 10.05, band 0.009)
```
demo/main.stet shows more.

## What you give it
- **A `Tolerance`** has a lower limit, an upper limit or both. Its unit is `:m`, `:mm`, `:um`, `:inch`, `:thou` or another, such as `:other("N·m")`.
- **A `Gauge`** has an expanded uncertainty, **in the tolerance's unit**, and a `coverage_factor`, which is 2 unless you set it.
- **A rule** is one of these:
  - `:fraction(r)` makes each band r times the uncertainty.
  - `:false_accept_risk(p)` makes each band just wide enough that a part which reads at the accept limit has at most a chance p of being out of spec, on either side. That's the specific risk of JCGM 106, with normally distributed errors. p is above 0 and below 0.5, so 2% is 0.02.

Numbers are exact decimals with nine places, up to about ±9.2 billion. For one that your user typed, write `Measure.read(text)`, and check its range with `Uncertainty.of(number)`. Both return none for a bad one.

## What you get
`Limits` has a `unit`, and a `lower` and an `upper` wherever the tolerance did. Each has a `value`, its `spec_limit`, its `band` and the flag `is_characterization`.

| Call | What it does |
|-|-|
| `limits.judge(reading)` | Returns `:accept`, `:reject` or `:accept_for_characterization`. A reading at a limit passes. |
| `limits.rounded_to(resolution)` | Rounds inward to numbers that the gauge can show. |
| `limits.in_unit(unit)` | Converts to another unit of length, rounding inward. |
| `"{limits}"`, `limits.to_json()`, `limits.to_csv()` | Write a line, an object or a row for each limit. |

A call that can't give limits fails with a `Refusal`: `:window_closed`, `:no_spec_limit`, `:spec_out_of_order`, `:out_of_range` or `:not_a_length`.

## Characterization
`guardband.widen_for_characterization(shaft, micrometer, 0.5)` moves each limit **outward** by half of the uncertainty, so it accepts parts that are out of spec. Each limit is flagged, and its band is negative:
```text
lower limit 9.946 mm (spec 9.95, band -0.004) [CHARACTERIZATION ONLY]
upper limit 10.054 mm (spec 10.05, band -0.004) [CHARACTERIZATION ONLY]
```
In JSON and CSV, its `mode` is `characterization` in place of `production`. A limit's `value` is a bare number, so if you write a report of your own, print the limit and not its value.

To forbid the call, put this in your program's package.stet. A program that makes the call then won't build.
```text
limits src/main.stet
  nobody may use quality/guardband.widen_for_characterization
```

## What's proved
- `tighten` never puts a limit outside the spec, under either rule, and never flags one.
- Any limit that's outside its spec limit is flagged, and a lower limit is always below its upper one, whichever calls made them.
- A fraction's band is exact, rounded up to nine places, or down when widening. It's refused just when the tolerance makes no sense, the window would close or a number wouldn't fit.
- The marked call flags every limit that it returns.
- Rounding and converting give the nearest limit that isn't outside the old one, and keep the flag.
- A flagged limit's text ends with the mark. JSON has each limit's numbers and flag.
- `judge` rejects just the readings outside the limits, and never gives a plain `:accept` to a reading that's out of spec or is judged by flagged limits.
- No call panics. Passing a number outside its type's range, such as a negative uncertainty, is caught in your code: when it builds if it's a literal, and otherwise by a panic.

## What's only tested
- The size of a band for a target risk, and when that rule is refused. It's found in floating point, aiming one part in 10^12 under the target, and is compared with 60-digit values and with a numerical integral.
- The sizes of the units, when a conversion is refused, and which `Refusal` is given.
- The CSV report, and that the text report has every limit's line.
- That an importing program can forbid the marked call, and can't forge a limit or clear its flag. The compiler enforces those, and test/importer.sh tries them.
