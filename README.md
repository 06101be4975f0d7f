# guardband
A Stet package that turns a drawing's spec limits into the accept limits that operators use at the gauge. It moves each limit inward by a band that allows for measurement uncertainty, and refuses if that leaves no window. One marked call widens limits instead, for gauge characterization, and a program can forbid it.

Add it to your program with `stet add DIR quality/guardband`, where DIR is this folder. It needs no grants.

```stet
import quality/guardband { Gauge, Tolerance }

fn main() {
  shaft = Tolerance { lower: 9.95, upper: 10.05, unit: :mm }
  micrometer = Gauge { uncertainty: 0.008 }
  limits = guardband.tighten(shaft, micrometer, :false_accept_risk(0.02)).rounded_to(0.001)
  Console.print("{limits}")
}
```
```text
lower limit 9.959 mm (spec 9.95, band 0.009)
upper limit 10.041 mm (spec 10.05, band 0.009)
```
demo/main.stet shows more.

## What you give it
- **A `Tolerance`** has a lower limit, an upper limit or both. Its unit is `:m`, `:mm`, `:um`, `:inch`, `:thou` or another, such as `:other("N·m")`. It can end at zero in place of a lower limit, as described below.
- **A `Gauge`** has an expanded uncertainty, **in the tolerance's unit**, and a `coverage_factor`, which is 2 unless you set it.
- **A rule** is one of these:
  - `:fraction(r)` makes each band r times the uncertainty.
  - `:false_accept_risk(p)` makes each band just wide enough that a part which reads at the accept limit has at most a chance p of being out of spec, on either side. That's the specific risk of JCGM 106, with normally distributed errors. p is above 0 and below 0.5, so 2% is 0.02.

Numbers are exact decimals with nine places, up to about ±9.2 billion, except that a risk has 18 places. Read what your user typed like this, and you'll get none if it's bad:

| For | Write |
|-|-|
| A spec limit or a reading | `Measure.read(text)` |
| An uncertainty | `Uncertainty.of(try Measure.read(text))` |
| A resolution | `Resolution.of(try Measure.read(text))` |
| A coverage factor | `CoverageFactor.of(try Factor.read(text))` |
| A fraction | `Fraction.of(try Ratio.read(text))` |
| A risk | `Risk.of(try Probability.read(text))` |
| A unit's name | `UnitName.of(text)` |

## What you get
`Limits` has a `unit`, and a `lower` and an `upper` wherever the tolerance did, and it keeps the tolerance's `ends_at_zero`. Each limit has a `value`, its `spec_limit`, its `band` and the flag `is_characterization`.

| Call | What it does |
|-|-|
| `limits.judge(reading)` | Returns `:accept`, `:reject` or `:accept_for_characterization`. A reading at a limit passes. |
| `limits.rounded_to(resolution)` | Rounds inward to numbers that the gauge can show. |
| `limits.in_unit(unit)` | Converts to another unit of length, rounding inward. |
| `"{limits}"`, `limits.to_json()`, `limits.to_csv()` | Write a line, an object or a row for each limit. |

A call that can't give limits fails with a `Refusal`: `:window_closed`, `:no_spec_limit`, `:spec_out_of_order`, `:out_of_range`, `:not_a_length` or `:too_far_outside`.

## A tolerance that ends at zero
Flatness, runout and roughness can't be below zero. Say so, and a gauge that's too poor for the job gets a refusal, and not a negative limit that scraps every part. Don't give `lower: 0`, since that side would get a band and reject the best parts.
```stet
flatness = Tolerance { upper: 0.05, unit: :mm, ends_at_zero: true }
```
- Zero is no limit. It gets no band, widening doesn't move it, and it has no line or row in a report.
- The upper band is the same as without `ends_at_zero`. A false-accept risk is worked out with no regard to the zero.
- A reading of zero passes. One below zero is rejected, by flagged limits too.
- An upper accept limit of zero or less is refused as `:window_closed`, even if it comes from rounding or converting.
- The tolerance needs an upper limit, or it's `:no_spec_limit`. It's `:spec_out_of_order` if it has a lower limit, if its upper limit is zero or less, or if a conversion would take that spec limit to zero and leave the accept limit above it.

## Characterization
`guardband.widen_for_characterization(shaft, micrometer, 0.5)` moves each limit **outward** by half of the uncertainty, so it accepts parts that are out of spec. Each limit is flagged, and its band is negative:
```text
lower limit 9.946 mm (spec 9.95, band -0.004) [CHARACTERIZATION ONLY]
upper limit 10.054 mm (spec 10.05, band -0.004) [CHARACTERIZATION ONLY]
```
A fraction above 1 is refused as `:too_far_outside`, so 50 typed for 50% gives no limits.

In JSON and CSV, a widened limit's `mode` is `characterization` in place of `production`. A limit's `value` is a bare number, so if you write a report of your own, print the limit and not its value.

To forbid the call, put this in your project's package.stet. No program of the project that makes the call will then build, even if it does so through another package.
```text
limits
  nobody may use quality/guardband.widen_for_characterization
```
A block with a path, such as `limits src/main.stet`, covers only the programs there. If your project has such blocks, add the line to each one, and give every program that needs the ban a block.

## What's proved
**Limits**
- `tighten` never puts a limit outside the spec, under either rule, and never flags one. Its limits reject every reading that's off the drawing.
- Any limit that's outside its spec limit is flagged, whichever calls made it. A lower limit is always below its upper one, and so is a lower spec limit.
- The marked call flags every limit that it returns. None is further outside the drawing than the gauge's uncertainty, and no rounding or converting takes one further out.
- If a tolerance ends at zero, its upper accept limit and spec limit are above zero, whichever calls made them. A reading of zero passes, and one below zero never does.
- `judge` rejects just the readings that are outside the limits or below an end at zero, and never gives a plain `:accept` to a reading that's out of spec or is judged by flagged limits.

**Bands**
- A fraction's band is exact, rounded up to nine places, or down when widening. It's refused just when the tolerance makes no sense, the window would close, a number wouldn't fit or a fraction for widening is above 1.
- At a target risk's band, the risk that's worked out from your gauge's uncertainty and coverage factor is at least one part in 10^12 under the target. At a band that's 0.000000001 narrower, it isn't. For a tolerance that makes sense, the rule is refused only if a band that uses up all the room, or goes past an end at zero, still misses that aim. This proof stops at the risk as floating point gives it, and doesn't say how near that is to the true one.
- Under either rule, an end at zero doesn't change the upper limit, and causes a refusal only if that limit wouldn't be above zero.
- Each call gives the `Refusal` that names its cause.

**Conversions**
- Rounding and converting give the nearest limit that isn't outside the old one, and keep the flag and any end at zero. They're refused just when the window would close, the spec limits would meet or cross, the upper one would reach an end at zero, a number wouldn't fit, or a change of unit isn't between lengths.
- Rounding passes no reading that was rejected, and changes no verdict on one that the gauge can show.
- Converting changes no verdict on a size that nine places hold exactly in both units, where an inch is 25.4 mm.
- However many conversions it's been through, a `spec_limit` is the drawing's, rounded inward just once.

**Reports**
- The text report has just one line for each limit, with its side, numbers and unit. Each line ends with the mark just if the limit is flagged, and so does a limit that's printed alone.
- JSON and CSV read back as just one row for each limit, with its side, numbers, unit and mode. For CSV, that's once any `'` that guards against a formula is taken off.
- These proofs stop at how a unit's name is spelled, and at how text and CSV spell a number.

No call panics. Passing a value that its type rules out, such as a negative uncertainty or a unit's name with a line break, is caught in your code: when it builds if it's a literal, and otherwise by a check at run time, which panics.

## What's only tested
- That the floating-point risk is near enough to the true one, so that a band is never too narrow. Also that the risk falls as the band grows, so that the search misses no better band. Bands are compared with 60-digit values, some to the twelfth digit of the risk, and with a numerical integral for generated gauges.
- The spelling of units, of numbers in text and CSV, and of JSON's keys and words.
- That typed numbers are read exactly, and bad ones give none.
- That a unit's name can't run as a formula in the CSV.
- That an importing program can forbid the marked call, and can't forge a limit or change any of its fields. The compiler enforces those, and test/importer.sh tries them.
