# Notes

## Open questions about the spec
- **Which false-accept risk is meant?** We take the *specific* risk: the chance that a part is out of spec, given that it reads right at an accept limit. The *global* risk over a whole production run needs the process's distribution, which the spec doesn't list as an input.
- **Is a window of no width closed?** We say yes, and refuse accept limits that meet as well as those that cross. That goes for rounded and converted limits too.
- **How far is "slightly outside spec"?** The spec gives no number, so there's no cap. The engineer states the distance, as a fraction of the uncertainty.
- **Which conversions and reports are wanted?** The spec names none. We convert between units of length and round to a gauge's resolution, and we write text, JSON and CSV.
- **Does a one-sided tolerance have a natural end?** We assume not, so its window never closes. A flatness of at most 0.05 mm, with a band of 0.5, gets an upper limit of -0.45, which rejects every part. To refuse that, a tolerance would have to say that it can't go below zero. Giving it a lower limit of 0 doesn't do that, since that side then gets a band too.
- **Should a widened limit's number be readable without its flag?** We say yes: `value` is a bare number, so a program can print it unmarked, or pass it to `tighten` as a spec limit. Hiding it behind a call that also returns the flag would make that harder to do by accident, but would change every caller.
- **Should converting back undo a conversion's rounding?** We say no, so that no conversion ever moves an accept limit outward. But 9.958 mm comes back from inches as 9.958000023, which a gauge that shows 0.001 rounds to 9.959. So convert straight from the drawing's unit.

## Rules that must always hold
1. Without the marked call, no accept limit is outside my spec limits, however it's converted or rounded.
2. If uncertainty closes the window, I get a refusal, and never a lower limit above the upper.
3. I get at least the band that my decision rule asks for. Rounding never takes any of it away.
4. Every widened limit carries the characterization flag, through every conversion and into every report.
5. If my program forbids the marked call, it can't get a widened limit out of this package.

## Other rules that a user would notice
- A tolerance whose two limits are equal is refused as out of order, even by the marked call. So is converting widened limits to a unit in which their spec limits would meet or cross.
- An uncertainty of zero, or a fraction of zero, gives the spec limits themselves.
- A limit from the marked call stays flagged even if it didn't move, or rounding took it back inside the spec.
- Converting units rounds the drawing's spec limits inward too, so the band that's shown can be up to 0.000000001 less than the limit's distance from the drawing's. Back in the drawing's unit, both are exact. Limits that print alike are still unequal if their drawings' limits differ beyond nine places.
- Reports can't be read back into limits, since that would be a way around a ban on the marked call.
- A unit's name can't hold control characters, since they could hide the mark.
- The CSV is for spreadsheets. It starts with a byte order mark, its rows end in CR LF, and a unit's name that could run as a formula gets a `'` in front.
- A spreadsheet, or a JSON reader that uses floats, may round a long number outward in its last digits. Round limits to the gauge's resolution before you report them.
