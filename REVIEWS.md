# Reviews

## 2027-01-07, at fe8cd8c
No wrong limit, band, refusal, verdict or flag turned up. There are two bugs, both in programs that worked before gauges had units.

### Bugs
The ticket "Take the uncertainty in the certificate's unit" says that the unit is optional, "so today's programs build and run as they are". Each program below was run against 04c7a36, the commit before that ticket, and then against this one.

**1. A program that prints a `Gauge` no longer builds.**
```stet
import quality/guardband { Gauge }

fn main() {
  micrometer = Gauge { uncertainty: 0.008 }
  Console.print("{micrometer}")
}
```
- Right answer: it builds, and prints `Gauge { uncertainty: 0.008000000, coverage_factor: 2.000000000 }`, as it did before.
- What it did: `stet build` fails with ``not-printable: A `Gauge` can't be interpolated``. Printing a program's own `data` record that holds a `Gauge` fails too. README.md and NOTES.md don't mention this, and the ticket's closing note says that a gauge still prints.

**2. A program that reads its gauges from a CSV still builds, but now fails on its existing file.**
```stet
import csv { Csv }
import format
import quality/guardband { Gauge }

data Instrument { id: Text, gauge: format.Flat<Gauge> }
Instrument is Csv

fn main() {
  for row in csv.decode<Instrument>("id,uncertainty,coverage_factor\nA,0.008,2\n", ',') {
    Console.print("{row.gauge.value.uncertainty}")
  }
}
```
- Right answer: it prints `0.008000000`, as it did before.
- What it did: it stops with `error: unit: there's no column with this name, on line 1`. README.md gives a way round this, but it means changing the program, and has the danger in the first point below.

### For the owner to decide
1. **A saved gauge whose unit is overlooked gets too narrow a band, with no warning.** Take an upper limit of 50 µm, an uncertainty of 0.008 mm and a fraction of 1, whose accept limit is 42 µm. With README.md's `allow_missing: ["unit"]`, a CSV whose column is headed `Unit` or `units` gives 49.992 µm. So does an empty `unit` cell, or JSON with the key `Unit` or `units`. Should README.md warn of this?
2. **`judge` and `rounded_to` take bare numbers in the limits' unit, and not the gauge's.** That gauge reads in mm, and its reading of 0.07 is off the drawing, but `limits.judge(0.07)` takes it as µm and gives `:accept`. README.md's table of calls doesn't name the unit. An inspection is safe, since each reading has one.
3. **Other changes that an older program would notice.** The pattern `Gauge { uncertainty, coverage_factor } = gauge` no longer builds. A CSV of gauges gains a `unit` column. Bytes that are saved now don't open in a program built with the older package, even if the gauge has no unit. Older bytes do open. Is that near enough to "as they are"?

### What was tried
All of it was from a separate program that imports the package.
- 150,000 calls with a fraction, tightened or widened, against a model in exact fractions. They had every pair of units, windows that just close, the largest and smallest numbers, and up to four roundings or conversions. Each that gave limits was inspected with readings at and beside the accept and spec limits, and all nine reports were compared. All agreed.
- 60,000 calls with a target risk from 10^-18 to just under 0.5, against 50-digit values. No band was too narrow, and none was wider, or refused, beyond the margin that the package leaves for floating point.
- Reaching the marked call under the ban, by a constant, a default, a passed or stored function and a type's `text`. Decoding limits inside a program's own type, taking a limit out, and making a negative uncertainty or a name with a line break at run time. Each was stopped.
- Names, serials and units that hold formulas, quotes, separators, invisible characters or the mark itself. Typed numbers with exponents, commas, spaces or too many digits, and saved gauges with bad values. Nothing was misread. No CSV was opened in a spreadsheet.
- A part with 100,000 characteristics and a million readings, which took 4 seconds with all of its reports.
- The gaps that the owner has settled or README.md warns of: a bare `value`, converting back, and `lower: 0`. Each does what's written.
