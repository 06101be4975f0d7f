#!/bin/sh
# Checks that an importer has no way but the marked call to widen a limit, can't clear its flag, and
# can't forge or change a plan or an inspection.
. test/projects.sh

new_project app quality/guardband

# Expects a program with the lines in $2 not to build, for the error $1. It imports any other
# arguments too.
expect_refused() {
  error=$1 forgery=$2
  shift 2
  write_program "$forgery" quality/guardband "$@"
  expect_build_error "$error"
}

# A program can make the marked call, but can't clear the flag.
write_program "limits = $widen
  Console.print(\"{limits.upper?.value else 0} {limits.is_characterization()}\")" quality/guardband
expect_output "10.058000000 true
$widened"
expect_refused private-field "var limits = $widen
  if edit limits.upper is some(limit) { limit.is_characterization = false }"

# Nor can it change a copy of one limit, which it could then print.
for change in 'is_characterization = false' 'value = 2' 'spec_limit = 2' 'band = 0' \
    'exact_spec_limit = 2'; do
  expect_refused private-field "limits = $widen
  var limit = limits.upper else return
  limit.$change
  Console.print(\"{limit}\")"
done

# It can compare limits, though they have a private field.
write_program "limits = $tighten
  if limits != limits.in_unit(:um).in_unit(:mm) or limits.upper == $widen.upper { return }" \
  quality/guardband
expect_output "$tightened"

# It can't tighten by a negative amount, or make limits of its own.
expect_refused literal-range \
  "limits = guardband.tighten($shaft, guardband.Gauge { uncertainty: -1 }, :fraction(1))"
expect_refused literal-range "limits = guardband.tighten($shaft, $gauge, :fraction(-1))"
expect_refused not-public 'limits = guardband.Limits.from_drafts(none, none, :mm, false, true)'
expect_refused not-public "limits = guardband.Limits.inset($shaft, -1, true)"
expect_refused private-field "limits = guardband.Limits { ..$tighten, unit: :inch }"
expect_refused private-field "limits = $tighten
  _ = guardband.Limit { value: 2, spec_limit: 1, band: -1, is_characterization: false }"
expect_refused unmet-trait 'limits = json.decode<guardband.Limits>("")' json

# Relabeling millimeters as inches, or dropping a side or the end at zero, would widen limits too.
for change in 'unit = :inch' 'lower = none' 'upper = none' 'ends_at_zero = false'; do
  expect_refused private-field "var limits = $tighten
  limits.$change"
done

# A program can read an inspection, but can't forge or change one, or the plan that it came from.
inspect="limits = $widen
  var plan = guardband.Plan.new([guardband.Characteristic { name: \"a\", limits }])
  var inspection = plan.inspect(\"SN-1\", [])
  var entry = copy inspection.entries[0]"
show='Console.print("{plan.characteristics.size} {inspection.verdict} {entry.finding}")'

write_program "$inspect
  $show" quality/guardband
expect_output "1 incomplete missing
$widened"

for change in 'inspection.verdict = :accept' 'inspection.serial = "SN-2"' \
    'inspection.entries.clear()' 'inspection.entries[0].finding = :accept' \
    'inspection = guardband.Inspection { ..inspection, verdict: :accept }' \
    'entry.name = "b"' 'entry.reading = 1' 'entry.unit = :inch' 'entry.finding = :accept' \
    'entry.is_characterization = false' 'entry = guardband.Entry { ..entry, finding: :accept }' \
    'plan.characteristics.clear()' 'plan.characteristics[0].name = "b"' 'plan.units.clear()' \
    'plan = guardband.Plan { ..plan, characteristics: [] }'; do
  expect_refused private-field "$inspect
  $change
  $show"
done

for type in Inspection Entry Plan; do
  expect_refused unmet-trait "$inspect
  _ = json.decode<guardband.$type>(\"\")
  $show" json
done
