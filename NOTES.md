# Notes

## Open questions about the spec
- **Which false-accept risk is meant?** We take the *specific* risk: the chance that a part is out of spec, given that it reads right at an accept limit. The *global* risk over a whole production run needs the process's distribution, which the spec doesn't list as an input.
- **Is a window of no width closed?** We say yes, and refuse accept limits that meet as well as those that cross. That goes for rounded and converted limits too.
- **How far is "slightly outside spec"?** The spec gives no number, so there's no cap. The engineer states the distance, as a fraction of the uncertainty.
- **Which conversions and reports are wanted?** The spec names none. We convert between units of length and round to a gauge's resolution, and we write text, JSON and CSV.

## Rules that must always hold
1. Without the marked call, no accept limit is outside my spec limits, however it's converted or rounded.
2. If uncertainty closes the window, I get a refusal, and never a lower limit above the upper.
3. I get at least the band that my decision rule asks for. Rounding never takes any of it away.
4. Every widened limit carries the characterization flag, through every conversion and into every report.
5. If my program forbids the marked call, it can't get a widened limit out of this package.
