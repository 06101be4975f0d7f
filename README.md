# guardband
This is a Stet package for quality engineers. It turns the limits on a drawing into the limits that operators use at the gauge. No gauge is perfect, so a part that reads just inside the drawing's limits may really be outside them. The package allows for that by moving each limit inward, and refuses if the gauge is too poor for the job. It can also judge all of a part's readings, and say whether the part ships.

This page uses these words:
- The **spec limits** are the limits on the drawing, and together they make a **tolerance**.
- The **accept limits** are the ones that an operator uses, and the **window** is the range of readings that they pass.
- A **band**, or guardband, is the distance by which an accept limit is inside its spec limit.
- **The marked call** is `widen_for_characterization`. It's the only call that moves limits outward, which an engineer may need while studying a gauge. A program can forbid it, with the lines that this page calls **the ban**.
- Limits from the marked call are **flagged**. In a text report, their lines end with **the mark**, `[CHARACTERIZATION ONLY]`.

## Getting started
You need `stet` on your PATH. In an empty folder, make a program and add this package to it, with the path of the package's folder in place of DIR. The package needs no grants.
```sh
stet new . tool empty
stet add DIR quality/guardband
```
Put this in src/main.stet. It works out accept limits for a shaft that's drawn as 9.95 to 10.05 mm, and measured with a micrometer that has an uncertainty of 8 µm and shows thousandths. A part that reads right at one of those limits has at most a 2% chance of being out of spec.
```stet
import quality/guardband { Gauge, Tolerance }

fn main() {
  shaft = Tolerance { lower: 9.95, upper: 10.05, unit: :mm }
  micrometer = Gauge { uncertainty: 8, unit: :um }
  limits = guardband.tighten(shaft, micrometer, :false_accept_risk(0.02)).rounded_to(0.001)
  Console.print("{limits}")
}
```
Then `stet run` prints the limits.
```text
lower limit 9.959 mm (spec 9.95, band 0.009)
upper limit 10.041 mm (spec 10.05, band 0.009)
```
demo/main.stet is a longer example.

## What you give it
`guardband.tighten` takes a tolerance, a gauge and a rule.
- **A `Tolerance`** has a lower limit, an upper limit or both. Its unit is `:m`, `:mm`, `:um`, `:inch`, `:thou` or another, such as `:other("N·m")`. It can end at zero in place of a lower limit, as described below.
- **A `Gauge`** has an expanded uncertainty and its `unit`, as on the calibration certificate, and a `coverage_factor`, which is 2 unless you set it. **If you leave the unit out, the uncertainty is in the tolerance's unit.**
- **A rule** is one of these:
  - `:fraction(r)` makes each band r times the uncertainty.
  - `:false_accept_risk(p)` makes each band just wide enough that a part which reads at the accept limit has at most a chance p of being out of spec, on either side. That's the specific risk of JCGM 106, with normally distributed errors. p is above 0 and below 0.5, so 2% is 0.02.

Numbers are exact decimals with nine places, up to about ±9.2 billion, except that a risk has 18 places. Read what your user typed like this, and you'll get none if it's bad:

| For | Write |
|-|-|
| A spec limit or a reading | `Measure.read(text)` |
| An uncertainty | `Uncertainty.of(try Measure.read(text))` |
| A resolution | `Resolution.of(try Measure.read(text))` |
| A coverage factor | `CoverageFactor.of(try Factor.read(text))` |
| A fraction | `Fraction.of(try Ratio.read(text))` |
| A risk | `Risk.of(try Probability.read(text))` |
| A unit | `Unit.read(text)` |
| A characteristic's name | `Name.of(text)` |
| A part's serial | `Serial.of(text)` |

**Check the answer of `Unit.read` before you put it in a gauge.** A gauge's unit may be none, so `Gauge { uncertainty: 8, unit: Unit.read(text) }` builds, and bad text then silently means the tolerance's unit. Stop on none first, as in `unit = try Unit.read(text)`.

A typed unit is a length if it's `m`, `mm`, `um`, `µm`, `in`, `inch` or `thou`. The `µ` may be the micro sign (U+00B5) or the Greek letter (U+03BC). Spellings match exactly, so any other text, such as `N·m`, `MM` or `mil`, is a unit that isn't a length, under that very name. Empty text, or text with a control character, gives none.

A value that its type rules out, such as a negative uncertainty or a unit's name with a control character, is caught in your code. If it's a literal, your program doesn't build. Otherwise a check at run time panics, so read outside values as the table shows.

## What you get
`tighten` returns `Limits`, which has a `unit`, and a `lower` and an `upper` wherever the tolerance did, and it keeps the tolerance's `ends_at_zero`. Each limit has a `value`, its `spec_limit`, its `band` and the flag `is_characterization`.

| Call | What it does |
|-|-|
| `limits.judge(reading)` | Returns `:accept`, `:reject` or `:accept_for_characterization`. A reading at a limit passes. **The reading is in the limits' unit,** which may not be the gauge's. |
| `limits.rounded_to(resolution)` | Rounds inward to numbers that the gauge can show. **The resolution is in the limits' unit** too. |
| `limits.in_unit(unit)` | Converts to another unit of length, rounding inward. |
| `"{limits}"`, `limits.to_json()`, `limits.to_csv()` | Write a line, an object or a row for each limit. |

A call that can't give limits fails with a `Refusal`: `:window_closed`, `:no_spec_limit`, `:spec_out_of_order`, `:out_of_range`, `:not_a_length` or `:too_far_outside`.

## A gauge's unit
A gauge's unit is one of the same units as a tolerance's, so one gauge serves drawings in mm and in inches. Limits and bands come out in the tolerance's unit.
- Between lengths, the uncertainty is converted for both rules and for the marked call. It isn't rounded on the way, so only the band is. The coverage factor has no unit.
- If the two units differ and either isn't a length, the call is refused as `:not_a_length`, even if the uncertainty or the fraction is zero. A tolerance that makes no sense, or a fraction above 1 for widening, is refused for that first.
- A gauge prints as `Gauge { uncertainty: 8.000000000, coverage_factor: 2.000000000, unit: um }`. Its unit is spelled as in a saved file, and left out if it has none.

## A tolerance that ends at zero
Flatness, runout and roughness can't be below zero. Say so, and a gauge that's too poor for the job gets a refusal, and not a negative limit that scraps every part. Don't give `lower: 0`, since that side would get a band and reject the best parts.
```stet
flatness = Tolerance { upper: 0.05, unit: :mm, ends_at_zero: true }
```
- Zero is no limit. It gets no band, widening doesn't move it, and it has no line or row in a report.
- The upper band is the same as without `ends_at_zero`. A false-accept risk is worked out with no regard to the zero.
- A reading of zero passes. One below zero is rejected, by flagged limits too.
- An upper accept limit of zero or less is refused as `:window_closed`, even if it comes from rounding or converting.
- The tolerance needs an upper limit, or it's `:no_spec_limit`. It's `:spec_out_of_order` if it has a lower limit, if its upper limit is zero or less, or if a conversion would take that spec limit to zero and leave the accept limit above it.

## Inspecting a whole part
A `Plan` lists a part's characteristics, the things about it that are measured, in order. Each has a name, and limits from `tighten` or the marked call, however they were rounded or converted. An inspection gives each reading a finding, and the part a verdict. This is a whole program, which you can put in src/main.stet.
```stet
import quality/guardband { Characteristic, Gauge, Plan, Reading, Tolerance }

fn main() {
  shaft = Tolerance { lower: 9.95, upper: 10.05, unit: :mm }
  flatness = Tolerance { upper: 0.05, unit: :mm, ends_at_zero: true }
  micrometer = Gauge { uncertainty: 8, unit: :um }

  plan = Plan.new([
    Characteristic { name: "diameter", limits: guardband.tighten(shaft, micrometer, :fraction(1)) },
    Characteristic {
      name: "flatness",
      limits: guardband.tighten(flatness, micrometer, :fraction(1)),
    },
  ])

  inspection = plan.inspect("SN-1", [
    Reading { name: "diameter", value: 10.045, unit: :mm },
    Reading { name: "flatness", value: 12, unit: :um },
  ])

  Console.print("{inspection}")
}
```
```text
part SN-1: hold
diameter: 10.045 mm hold
flatness: 12 um accept
```
Names and serials can't be empty or hold control characters, and names match exactly. Readings may come in any order, and a characteristic may have several, or none. A length may be in any unit of length, and is compared exactly, however large it is.

| Finding | When |
|-|-|
| `:accept`, `:accept_for_characterization` | The limits pass the reading, as in `judge`. |
| `:hold` | They don't, but it's inside or at the limits as they were drawn, so a better gauge might pass it. |
| `:reject` | Any other reading, including one that's below an end at zero. |
| `:missing` | The characteristic has no reading. |

The part's verdict is the first of these that applies. Ship only on `:accept`.
1. `:reject`, if any finding is.
2. `:incomplete`, if any is `:missing`.
3. `:hold`, if any finding is.
4. `:accept_for_characterization`, if any of the plan's limits are flagged.
5. `:accept`.

An `Inspection` has a `serial`, a `verdict` and `entries`, which you can read but not change. Each `Entry` has a `name`, a `reading` (none if it's missing), a `unit`, a `finding` and the flag `is_characterization`. They're in the plan's order, and a characteristic's readings are in the order given, with the value and unit that they came in.

| Call | What it does |
|-|-|
| `Plan.new(characteristics)` | Fails with a `PlanRefusal`: `:empty_plan`, or `:duplicate_name(name)` for the first name to appear a second time. |
| `"{plan}"`, `plan.to_json()`, `plan.to_csv()` | Write each limit's usual line, object or row, with its name first. |
| `plan.inspect(serial, readings)` | Fails with an `InspectionRefusal` for the first bad reading: `:unknown_name(name)`, or `:wrong_unit(name)` if its unit isn't that of its limits and either isn't a length. |
| `"{inspection}"` | Writes the verdict, and then a line for each finding. A flagged characteristic's lines have the mark, and so does the first line if `inspection.is_characterization()`, which says that some of the plan's limits are flagged. |
| `inspection.to_json()`, `inspection.to_csv()` | Write an object or a row for each finding, with `part`, `name`, `reading`, `unit`, `finding`, `mode` and `verdict`. A missing reading is null or an empty cell, with the limits' unit. |

**Import a CSV's `part` and `name` columns as text.** Serials and names such as `007` and `3-4` are written as you gave them, so a spreadsheet may otherwise show them as numbers or dates.

## Widening limits to study a gauge
During gauge characterization, you may need to accept parts that are slightly out of spec. This program makes the marked call, which here moves each limit **outward** by half of the uncertainty.
```stet
import quality/guardband { Gauge, Tolerance }

fn main() {
  shaft = Tolerance { lower: 9.95, upper: 10.05, unit: :mm }
  micrometer = Gauge { uncertainty: 8, unit: :um }
  Console.print("{guardband.widen_for_characterization(shaft, micrometer, 0.5)}")
}
```
Each limit is flagged, and its band is negative.
```text
lower limit 9.946 mm (spec 9.95, band -0.004) [CHARACTERIZATION ONLY]
upper limit 10.054 mm (spec 10.05, band -0.004) [CHARACTERIZATION ONLY]
```
A fraction above 1 is refused as `:too_far_outside`, so 50 typed for 50% gives no limits.

In JSON and CSV, a widened limit's `mode` is `characterization` in place of `production`. A limit's `value` is a bare number, so if you write a report of your own, print the limit and not its value.

### Forbidding the marked call
To forbid the call, put this ban in your project's package.stet. No program of the project that makes the call will then build, even if it does so through another package, and whatever name this package was added under. Only a package that you mark `trusted` may need more, as described below.
```text
limits
  nobody may use other opt-outs
  nobody may use quality/guardband.widen_for_characterization
```
- **The first line forbids more than this call.** It covers Stet's opt-outs, which are the calls that turn off a safe default, such as `system.any_path`, and those of your other packages. To allow one again, name it in a line of its own in the same block, such as `only src/main may use system.any_path`. The marked call stays forbidden.
- **The second line is for packages that you mark `trusted`,** since Stet lets those off the first. It covers just the name that it gives. So if you trust a package, repeat that line for each name that this one has in your package.stet, such as `lab/guardband`.
- If your package.stet has no `quality/guardband`, put a name that it does have in the second line, or nothing will build.
- A block with a path, such as the `limits src/main.stet` that `stet new` writes, covers only the programs there. If your project has such blocks, add the two `nobody` lines to each one in place of a new block, and give every program that needs the ban a block.

## Saved tolerances and gauges
Read them from JSON or CSV like this, and a misspelled key or heading is refused. `json.decode_strict` also reads a record of your own that holds them.
```stet
import csv { Csv }
import format
import json
import quality/guardband { Gauge, Tolerance }

fn read_tolerance(text: Str) -> Tolerance { json.decode_strict<Tolerance>(text) }
fn read_gauge(text: Str) -> Gauge { json.decode_strict<Gauge>(text) }

// The columns are name, lower, upper, unit and ends_at_zero.
data Feature is Csv { name: Text, tolerance: format.Flat<Tolerance> }

// The columns are id, uncertainty, coverage_factor and unit.
data Instrument is Csv { id: Text, gauge: format.Flat<Gauge> }

data UnknownHeading { heading: Text }

// Call this as `read_csv<Feature>(text)` or `read_csv<Instrument>(text)`.
fn read_csv<Row: Csv + Owned>(text: Str) -> List<Row> {
  for heading in csv.named_reader(text, ',').names {
    if not csv.column_names<Row>().has(heading) { fail UnknownHeading { heading } }
  }

  csv.decode<Row>(text, ',')
}
```
**A looser reader silently drops a key or a heading that it doesn't know.** Then `Lower` loses a limit, `k` leaves the coverage factor at 2, and `Unit` can make a band 1,000 times too narrow. So don't use `json.decode` or `json.try_decode`. `csv.decode` by itself skips unknown columns too, and with `allow_missing`, or a record that says `is_saved`, it doesn't even notice that the right one is missing.
- A CSV needs every one of its record's columns, and no others. An empty `lower` or `upper` means that there's no limit on that side, and a gauge's empty `unit` means the tolerance's.
- JSON or bytes with no unit read as a gauge with none.
- A unit is written as `m`, `mm`, `um`, `in` or `thou`, or with a prefix as in `other:N·m`. A length opens in any spelling that can be typed. Any other unit needs its prefix, and `other:mm` isn't a length.

## What's proved
Stet's prover has checked these statements for every input. The next section lists what's only tested. No call of the package panics.

### Limits
**`tighten` never puts a limit outside the spec, under either rule.** Its limits are never flagged, and they reject every reading that's off the drawing.
- The lower accept limit is always below the upper one, and the same goes for the spec limits.
- If a tolerance ends at zero, its upper accept limit and spec limit are above zero, whichever calls made them. A reading of zero passes, and one below zero never does.
- `judge` rejects just the readings that are outside the limits or below an end at zero. It takes a reading in the limits' unit, which may not be the gauge's.

### Widened limits
**Any limit that's outside its spec limit is flagged, whichever calls made it.**
- The marked call flags every limit that it returns.
- No limit is further outside the drawing than the gauge's uncertainty, and no rounding or converting takes one further out.
- `judge` never gives a plain `:accept` if the reading is out of spec or the limits are flagged.

### Bands
**A fraction's band is exact,** rounded up to nine places, or down when widening. If you tighten by a fraction, every reading that passes is inside the drawing by at least that fraction of the uncertainty, whatever the gauge's unit.

**A target risk's band meets the target, as the package works out the risk,** and one that's 0.000000001 narrower doesn't. The package uses floating point, with a margin of one part in 10^12. **That the true risk meets your target is only tested.**

Under either rule, an end at zero doesn't change the upper limit.

### Refusals
**`tighten` and the marked call give the `Refusal` that names the cause.**
- A fraction is refused just when the tolerance makes no sense, the gauge's unit can't be converted, the window would close, a number wouldn't fit or a fraction for widening is above 1.
- If the tolerance makes sense and the gauge's unit suits it, a target risk is refused only if a band that leaves no more room still misses the target.
- When you tighten, an end at zero causes a refusal only if the upper accept limit wouldn't be above zero, or there's a lower limit too.
- Rounding and converting are refused just when the window would close, the spec limits would meet or cross, the upper spec limit would reach an end at zero, a number wouldn't fit, or a change of unit isn't between lengths.

### Units
**An uncertainty of the same size gives the same limits or refusal in any unit of length,** under either rule and from the marked call.
- A gauge with no unit gives the same limits or refusal as one in the tolerance's unit, and its uncertainty is taken just as it's given.
- Each spelling of a length above gives that length, and no other text gives one, whether it's typed or it's a saved unit's text. The text that's saved for a length reads back as that length.
- Any other typed unit keeps its very name, and gives none just if it's empty or can't be a unit's name.

### Rounding and converting
**Both give the nearest limit that isn't outside the old one,** and keep the flag and any end at zero.
- Rounding passes no reading that was rejected, and changes no verdict on one that the gauge can show.
- Converting changes no verdict on a size that can be written exactly, in nine places, in both units. An inch is 25.4 mm.
- However many conversions it's been through, a `spec_limit` is the drawing's, rounded inward just once.

### Plans and inspections
**A part gets a plain `:accept` just if every characteristic was measured, and every reading passed limits that aren't flagged.**
- A plan keeps the characteristics that it's given, in order. It's refused just if it's empty or repeats a name, and the name at fault is the first to appear a second time.
- An inspection is refused just if a reading has an unknown name or a wrong unit, and then for the first such reading.
- Every reading has just one finding, even if several are alike, and it's flagged just if its limits are. Findings and verdicts follow the rules above, with lengths compared exactly.
- In the limits' own unit, an inspection passes just the readings that `judge` does.
- In an inspection, tightened limits give `:reject` to just the readings that are off the drawing, even after converting and rounding, and whatever unit of length the reading is in.

### Reports
**Every report shows each limit or finding just once, in order, with its flag.**
- A limit's line, JSON object or CSV row has its side, numbers and unit. In a plan's reports, it has its name too, which comes first in text and CSV.
- An inspection's reports give the serial and the verdict, and each finding's name, reading and unit.
- A line of text ends with the mark just if its limits are flagged, and so does a limit that's printed alone. An inspection's first line does just if any of the plan's limits are. No name, serial or unit can change that.
- JSON and CSV read back as just those rows, each with its mode. For CSV, that's once any `'` that guards against a formula is taken off.

These proofs cover which limit or reading goes where, and not how a number's digits, a unit's name or JSON's keys and words are written.

## What's only tested
- The floating-point risk is near enough to the true one, so that a band is never too narrow. The risk also falls as the band grows, so the search misses no better band. Bands are compared with 60-digit values, some to the twelfth digit of the risk and some for a converted uncertainty, and with a numerical integral for generated gauges.
- Reports have the right digits for a number in text and CSV, and the right name for a unit. JSON has the right keys, in order, and the right words, such as `characterization`.
- Typed numbers are read exactly, and bad ones give none.
- JSON, bytes and CSV carry a saved unit's text. A gauge that a program saves as JSON or bytes reads back, even one that was saved before gauges had units.
- The readers above open a saved tolerance or gauge, and refuse one with a misspelled key or heading.
- A gauge prints as shown above, and an importing program can print one.
- A name, a serial or a unit's name can't run as a formula in the CSV, and `007` and `3-4` are left as they are.
- Each refusal prints its words, which include any name that's at fault.
- A part with 10,000 characteristics and 100,000 readings is inspected and reported within 10 seconds. test/large_part.stet takes well under one.
- An importing program can forbid the marked call under any name, and can't forge a limit, a plan or an inspection, or change any of their fields. The compiler enforces those, and test/ban.sh and test/forgery.sh try them.
- This page's programs run as they're shown, which test/readme.sh checks.

## Upgrading from an earlier version
A new user can skip this section.
- **A CSV of gauges from before they had units is refused,** since it can't be told from one with a misspelled heading. Add a `unit` column to the file. An empty cell there means the tolerance's unit. Your program needn't change.
- If your project recorded its saved types before `µm` and `inch` could be read, its build stops with `old-bytes`, since the code that reads a `Unit` has changed. Old data reads just as it did, so run the `stet accept` command ending in `Unit:same` that the error gives.
- A program from before gauges had units may have to change if it lists all of a gauge's fields, copies gauges as plain values, or builds one from another language. Bytes that are saved now may not open in an older build.

## Working on the package
guardband.stet has the two main calls, and lists the other parts. proved.stet has the claims that span several calls, and NOTES.md has the rules that a change has to keep. To check a change, run `stet prove --thorough` and then `stet test --thorough --scripts`.
