# Reviews

## 2027-01-07, at fe8cd8c
No wrong limit, band, refusal, verdict or flag turned up. There are two bugs, both in programs that worked before gauges had units.

### Bugs
The ticket "Take the uncertainty in the certificate's unit" says that the unit is optional, "so today's programs build and run as they are". Each program below was run against 04c7a36, the commit before that ticket, and then against this one.

**1. A program that prints a `Gauge` no longer builds.**
```stet
import quality/guardband { Gauge }

fn main() {
  micrometer = Gauge { uncertainty: 0.008 }
  Console.print("{micrometer}")
}
```
- Right answer: it builds, and prints `Gauge { uncertainty: 0.008000000, coverage_factor: 2.000000000 }`, as it did before.
- What it did: `stet build` fails with ``not-printable: A `Gauge` can't be interpolated``. Printing a program's own `data` record that holds a `Gauge` fails too. README.md and NOTES.md don't mention this, and the ticket's closing note says that a gauge still prints.

**2. A program that reads its gauges from a CSV still builds, but now fails on its existing file.**
```stet
import csv { Csv }
import format
import quality/guardband { Gauge }

data Instrument { id: Text, gauge: format.Flat<Gauge> }
Instrument is Csv

fn main() {
  for row in csv.decode<Instrument>("id,uncertainty,coverage_factor\nA,0.008,2\n", ',') {
    Console.print("{row.gauge.value.uncertainty}")
  }
}
```
- Right answer: it prints `0.008000000`, as it did before.
- What it did: it stops with `error: unit: there's no column with this name, on line 1`. README.md gives a way round this, but it means changing the program, and has the danger in the first point below.

### For the owner to decide
1. **A saved gauge whose unit is overlooked gets too narrow a band, with no warning.** Take an upper limit of 50 µm, an uncertainty of 0.008 mm and a fraction of 1, whose accept limit is 42 µm. With README.md's `allow_missing: ["unit"]`, a CSV whose column is headed `Unit` or `units` gives 49.992 µm. So does an empty `unit` cell, or JSON with the key `Unit` or `units`. Should README.md warn of this?
2. **`judge` and `rounded_to` take bare numbers in the limits' unit, and not the gauge's.** That gauge reads in mm, and its reading of 0.07 is off the drawing, but `limits.judge(0.07)` takes it as µm and gives `:accept`. README.md's table of calls doesn't name the unit. An inspection is safe, since each reading has one.
3. **Other changes that an older program would notice.** The pattern `Gauge { uncertainty, coverage_factor } = gauge` no longer builds. A CSV of gauges gains a `unit` column. Bytes that are saved now don't open in a program built with the older package, even if the gauge has no unit. Older bytes do open. Is that near enough to "as they are"?

### What was tried
All of it was from a separate program that imports the package.
- 150,000 calls with a fraction, tightened or widened, against a model in exact fractions. They had every pair of units, windows that just close, the largest and smallest numbers, and up to four roundings or conversions. Each that gave limits was inspected with readings at and beside the accept and spec limits, and all nine reports were compared. All agreed.
- 60,000 calls with a target risk from 10^-18 to just under 0.5, against 50-digit values. No band was too narrow, and none was wider, or refused, beyond the margin that the package leaves for floating point.
- Reaching the marked call under the ban, by a constant, a default, a passed or stored function and a type's `text`. Decoding limits inside a program's own type, taking a limit out, and making a negative uncertainty or a name with a line break at run time. Each was stopped.
- Names, serials and units that hold formulas, quotes, separators, invisible characters or the mark itself. Typed numbers with exponents, commas, spaces or too many digits, and saved gauges with bad values. Nothing was misread. No CSV was opened in a spreadsheet.
- A part with 100,000 characteristics and a million readings, which took 4 seconds with all of its reports.
- The gaps that the owner has settled or README.md warns of: a bare `value`, converting back, and `lower: 0`. Each does what's written.

## 2027-01-07, at 7031617
A second look at the same code, so the two bugs above still stand. This found one more, in the ban on the marked call, and no wrong limit, verdict or flag.

### Bug
**README.md's ban misses a package that added guardband under another name.** README.md says that with its ban, "No program of the project that makes the call will then build, even if it does so through another package". NOTES.md's rule 5 says the same.

A package's author runs `stet add DIR lab/guardband`, where DIR is this folder, and writes study.stet:
```stet
pub module

import lab/guardband { Gauge, Limits, Refusal, Tolerance }

pub fn shaft() -> Limits fails Refusal uses guardband.widen_for_characterization {
  guardband.widen_for_characterization(
    Tolerance { lower: 9.95, upper: 10.05, unit: :mm },
    Gauge { uncertainty: 0.008 },
    1,
  )
}
```
A project adds `quality/guardband` and the ban, just as README.md says. It adds that package as `acme/study`, with the grant that `stet add` asks for, `may use guardband.widen_for_characterization`. Its program is:
```stet
import acme/study

fn main() {
  limits = study.shaft()
  Console.print("{limits}\n{limits.judge(10.055)}")
}
```
- Right answer: it doesn't build. It fails with `over-limits` when the author uses the name `quality/guardband`, with the very same grant.
- What it did: `stet build` and `stet release` pass. It prints limits of 9.942 and 10.058 mm, and `accept_for_characterization` for a part that's out of spec. A project that adds the package under both names itself gets past the ban with no grant at all.
- How far it goes: the limits are still flagged, and the package is stopped if it has no grant. The line `nobody may use other opt-outs`, which README.md doesn't give, stops it too.

### For the owner to decide
1. **A saved tolerance with a misspelled key loses a limit, with no warning.** Since the last ticket, a program can read a `Tolerance` from JSON. `{"Lower":9.95,"upper":10.05,"unit":"mm"}` reads as a tolerance with no lower limit, and its limits give `:accept` to a 9 mm shaft. Likewise, `{"uncertainty":8,"unit":"um","k":1}` reads as a gauge with a coverage factor of 2, so the shaft's band for a 2% risk is 0.009 mm and not 0.017. A CSV with a `Lower` column is refused. Should README.md warn of this?
2. **README.md gives no way to read a typed unit of length.** The ticket wants the unit copied "straight from the certificate", but the only call that README.md has for a typed unit is `UnitName.of`. A tolerance in a typed `mm` and a gauge in a typed `µm` are then refused with "only units of length can be converted". A saved gauge whose unit is `µm` or `inch` is refused too. No wrong limit comes of it, but each program has to match up the spellings itself.
3. **More changes that an older program would notice,** to go with point 3 above. A `Gauge` is no longer `Plain`, so `spare.copy_from(bench)` on two arrays of gauges no longer builds. If a library exports a function that takes a `Gauge`, its Rust caller's `Gauge { uncertainty, coverage_factor }` no longer builds. Its Python and JavaScript callers run as before.

### What was tried
All of it was from separate projects that import the package.
- The ban in a web page, a library for Python, `stet run`, and development and debug builds. The call was also put in a provider, a trait's method, a task, a trusted folder, a granted folder, and a package with its own older copy of `quality/guardband`. Each was stopped.
- 60,000 generated calls, under both rules and widened, with numbers around 2^53 and at the largest. Those that gave limits were converted, rounded, inspected and written as all nine reports. Native, JavaScript and Wasm builds gave the same text for every one.
- A program with `must not panic` and its own claim that it ships nothing out of spec. Its release passes in 33 seconds. `stet prove deps` passes too, though `stet add` leaves out proofs/found.
- Names of 400,000 commas, quotes and `=` signs, and a part with 100,000 readings. Each took about a second or less in native code and Wasm, and at most 11 in JavaScript.
- Some 30 serials that resemble numbers, dates, times, phone numbers or formulas, such as `1E5`, `12:30` and `+0.1/-0.2`. Those that a spreadsheet would only show differently were left as given. No CSV was opened in a spreadsheet, since none was at hand.
- Saved tolerances with a repeated key, no unit, a row cut short or a float's stray digits. Each was refused.
