# Notes

## Rules that must always hold
1. Without the marked call, no accept limit is outside my spec limits, however it's converted or rounded.
2. If uncertainty, rounding or converting closes the window, I get a refusal. So a lower accept limit never meets or passes the upper one, and if my tolerance ends at zero, the upper one is above zero.
3. I get at least the band that my decision rule asks for. Rounding never takes any of it away.
4. Every limit from the marked call carries the characterization flag, through every conversion and into every report, even if it didn't move or rounding took it back inside the spec.
5. If my project has README.md's ban, it can't get a widened limit from this package under any name. If my project marks a package `trusted`, its ban has to list each name that this package has there.
6. No widened limit is further outside the drawing than my gauge's uncertainty.
7. A part gets a plain `accept` only if every characteristic was measured, and every reading passed limits that aren't flagged.
8. Every reading that I give appears just once in each report of its inspection, even if another is just like it, and is flagged if its limits are.
9. An uncertainty of the same size gives the same limits, or the same refusal, whichever unit of length I give it in. If the gauge has no unit, or the tolerance's own, its uncertainty is taken just as I gave it, in the tolerance's unit.
10. A length's unit gives the same limits whether I type it, save it or write it in my program.
11. If I read saved tolerances and gauges as README.md shows, a misspelled key or heading is refused, and never gives me looser limits.

## Other rules that a user would notice
The owner has settled these:
- Converting back never moves an accept limit outward. So 9.958 mm comes back from inches as 9.958000023, which a gauge that shows 0.001 rounds to 9.959. Convert straight from the drawing's unit.
- The marked call refuses a fraction above 1 whatever the uncertainty, even zero. A tolerance that makes no sense is refused for that first.
- `:spec_out_of_order` prints "the spec limits are out of order, or don't agree with an end at zero".

These are our choices:
- A tolerance is `:spec_out_of_order`, even for the marked call, if its two limits are equal. So is one that ends at zero and has a lower limit, even if that limit is 0 or there's no upper one. So is converting widened limits to a unit in which their spec limits would meet or cross.
- An uncertainty of zero, or a fraction of zero, gives the spec limits themselves.
- An uncertainty that's too large to write in the tolerance's unit isn't refused for that. Only its band and the limits have to fit.
- Converting units rounds the drawing's spec limits inward too, so the band that's shown can be up to 0.000000001 less than the limit's distance from the drawing's. A widened band can thus show that much beyond the uncertainty, though the limit isn't. Back in the drawing's unit, both are exact.
- Limits whose reports are the same are still unequal if only one ends at zero, or if their drawings' limits differ beyond nine places.
- `:other("mm")` isn't a length, so a reading in it is `:wrong_unit` for limits in `:mm`, and a gauge in it is `:not_a_length` for a tolerance in `:mm`, though both print alike.
- In a log line, a gauge is put in quotes, as any text is. The only way around that would put quotes around a unit such as `other:N·m` wherever it's printed.
- Reports can't be read back, since that would be a way around a ban on the marked call, or to forge an inspection.
- The CSV is for spreadsheets. It starts with a byte order mark, its rows end in CR LF, and a name, a serial or a unit's name that could run as a formula gets a `'` in front.
- A spreadsheet, or a JSON reader that uses floats, may round a long number outward in its last digits. Round limits to the gauge's resolution before you report them.
