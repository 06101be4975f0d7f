# Notes

## Open questions about the spec
- Rule 5 has one gap that we found no way to close. A package that the project itself marks `trusted` is let off Stet's ban on opt-outs, so it's stopped only under the names that the ban lists. README.md says to list each name in that case. Is that enough?

## Rules that must always hold
1. Without the marked call, no accept limit is outside my spec limits, however it's converted or rounded.
2. If uncertainty closes the window, I get a refusal, and never a lower limit above the upper.
3. I get at least the band that my decision rule asks for. Rounding never takes any of it away.
4. Every widened limit carries the characterization flag, through every conversion and into every report.
5. If my project has README.md's ban, it can't get a widened limit from this package under any name.
6. If my tolerance ends at zero, I get an upper accept limit above zero or a refusal, however it's rounded or converted.
7. No widened limit is further outside the drawing than my gauge's uncertainty.
8. A part gets a plain `accept` only if every characteristic was measured, and every reading passed limits that aren't flagged.
9. Every reading that I give appears just once in each report of its inspection, flagged if its limits are.
10. A gauge with no unit, or with the tolerance's own, has its uncertainty taken just as I gave it, in the tolerance's unit.
11. An uncertainty of the same size gives the same limits, or the same refusal, whichever unit of length I give it in.
12. If I read saved tolerances and gauges as README.md shows, a misspelled key or heading is refused, and never gives me looser limits.
13. A length's unit gives the same limits whether I type it, save it or write it in my program.

## Other rules that a user would notice
The owner has settled these:
- The false-accept risk is the *specific* risk, for a part that reads right at an accept limit, and not the global risk over a production run.
- A window of no width is closed, so accept limits that meet are refused, even after rounding or converting.
- The conversions are between units of length and to a gauge's resolution. The reports are text, JSON and CSV.
- A limit's `value` stays a bare number, with README.md's warning.
- Converting back never moves an accept limit outward. So 9.958 mm comes back from inches as 9.958000023, which a gauge that shows 0.001 rounds to 9.959. Convert straight from the drawing's unit.
- The marked call refuses any fraction above 1 as `:too_far_outside`, whatever the uncertainty. A tolerance that makes no sense is refused for that first.
- A tolerance can end at zero, in place of a lower limit. Zero gets no band, is never moved and isn't reported. A reading of zero passes, and one below it is always rejected.
- If a tolerance ends at zero, an upper accept limit of zero or less is `:window_closed`. An upper spec limit of zero or less is `:spec_out_of_order`, on the drawing or after a conversion that leaves the accept limit above zero.
- `:spec_out_of_order` prints "the spec limits are out of order, or don't agree with an end at zero".
- A plan lists at least one characteristic, each with its own name. Names and serials follow the rule for a unit's name and can't be empty, and names match exactly.
- A reading of a length may be in any unit of length, and is compared exactly. The first reading with an unknown name or a wrong unit refuses the whole inspection.
- A reading that its limits don't pass is `hold` if it's inside or at the limits as they were drawn, and otherwise `reject`. A characteristic with no reading is `missing`.
- A part's verdict is the first that applies of `reject`, `incomplete`, `hold`, `accept_for_characterization` and `accept`.
- An inspection's reports go in the plan's order, and then in the order of the readings. The text's first line has the mark if any of the plan's limits are flagged, whatever the verdict.
- A gauge may have a unit of its own. An uncertainty in another unit of length is converted to the tolerance's, for both rules and for the marked call. Limits and bands stay in the tolerance's unit, and the coverage factor has none.
- If the gauge's unit isn't the tolerance's and either isn't a length, the call is `:not_a_length`, even if the uncertainty or the fraction is zero. A tolerance that makes no sense, or a fraction above 1 for widening, is refused for that first.
- A serial or a name such as `007` or `3-4` goes into the CSV as it's given, with no `'`. README.md warns that a spreadsheet may show it as a number or a date.
- An older program may have to change if it lists all of a gauge's fields, copies gauges as plain values, or builds one from another language. New bytes needn't open in an older build.

These are our choices:
- In a log line, a gauge is put in quotes, as any text is. The only way around that would put quotes around a unit such as `other:N·m` wherever it's printed.
- A tolerance that ends at zero and has a lower limit is `:spec_out_of_order`, even if that limit is 0 or there's no upper one.
- Limits that end at zero are unequal to those that don't, though their reports are the same.
- A tolerance whose two limits are equal is refused as out of order, even by the marked call. So is converting widened limits to a unit in which their spec limits would meet or cross.
- An uncertainty of zero, or a fraction of zero, gives the spec limits themselves.
- Converting an uncertainty doesn't round it. Only the band is rounded, once: up when tightening, and down when widening. So 8 µm with a fraction of 3 gives a band of 0.000944882 inches, just as 24 µm with a fraction of 1 does.
- An uncertainty that's too large to write in the tolerance's unit isn't refused for that. Only its band and the limits have to fit.
- A limit from the marked call stays flagged even if it didn't move, or rounding took it back inside the spec.
- Converting units rounds the drawing's spec limits inward too, so the band that's shown can be up to 0.000000001 less than the limit's distance from the drawing's. A widened band can thus show that much beyond the uncertainty, though the limit isn't. Back in the drawing's unit, both are exact. Limits that print alike are still unequal if their drawings' limits differ beyond nine places.
- Plans and inspections have their own types of refusal, so a program that matches every `Refusal` needs no new arms.
- `:other("mm")` isn't a length, so a reading in it is `:wrong_unit` for limits in `:mm`, and a gauge in it is `:not_a_length` for a tolerance in `:mm`, though both print alike.
- Two readings that are just alike are both kept, and each has its own line.
- Reports can't be read back, since that would be a way around a ban on the marked call, or to forge an inspection.
- A name, a serial or a unit's name can't hold control characters, since they could hide the mark.
- The CSV is for spreadsheets. It starts with a byte order mark, its rows end in CR LF, and a name, a serial or a unit's name that could run as a formula gets a `'` in front.
- A spreadsheet, or a JSON reader that uses floats, may round a long number outward in its last digits. Round limits to the gauge's resolution before you report them.
