#!/bin/sh
# Adds the package to a new program, and checks that the program can forbid the marked call and has
# no other way to widen a limit or to clear its flag, and can't forge or change an inspection.
set -e

package=$PWD
app=$(mktemp -d)
trap 'rm -rf "$app"' EXIT
cd "$app"
mkdir src
cp "$package/package.stet" .
stet add "$package" quality/guardband
cp package.stet without-limits

# Writes a program that sets `limits` by the lines in $1. $2 may be another import.
write_program() {
  cat > src/main.stet <<END
${2:-}
import quality/guardband { Gauge, Tolerance }

fn main() {
  tolerance = Tolerance { upper: 1, unit: :mm }
  gauge = Gauge { uncertainty: 0.1 }
  $1
  Console.print("{limits.upper?.value else 0} {limits.is_characterization()}")
}
END
}

forbid() {
  { cat without-limits; echo "$1"; } > package.stet
}

expect_output() {
  stet build
  test "$(tmp/main)" = "$1"
}

# Expects building the program at $2, or else src/main.stet, to fail with the error in $1.
expect_build_error() {
  program=${2:-src/main.stet}
  if stet build "$program" -o tmp/main > build.log 2>&1; then
    echo "This shouldn't have built:"
    cat "$program"
    exit 1
  fi

  grep -F "$1" build.log || { cat build.log; exit 1; }
}

widen='guardband.widen_for_characterization(tolerance, gauge, 1)'
tighten='guardband.tighten(tolerance, gauge, :fraction(1))'
readme_ban=$(grep -B 1 '^  nobody may use' "$package/README.md")

# A program that doesn't forbid the call can make it, but can't clear the flag.
write_program "limits = $widen"
expect_output '1.100000000 true'
write_program "var limits = $widen
  if edit limits.upper is some(limit) { limit.is_characterization = false }"
expect_build_error 'error: private-field'

# Nor can it change a copy of one limit, which it could then print.
for change in 'is_characterization = false' 'value = 2' 'spec_limit = 2' 'band = 0' \
    'exact_spec_limit = 2'; do
  write_program "limits = $widen
  var limit = limits.upper else return
  limit.$change
  Console.print(\"{limit}\")"
  expect_build_error 'error: private-field'
done

# It can compare limits, though they have a private field.
write_program "limits = $tighten
  if limits != limits.in_unit(:um).in_unit(:mm) or limits.upper == $widen.upper { return }"
expect_output '0.900000000 false'

# Either block forbids the call, and leaves the rest of the package usable.
for block in "$(printf 'limits\n  nobody may use other opt-outs')" "$readme_ban"; do
  forbid "$block"
  write_program "limits = $widen"
  expect_build_error 'error: over-limits'
  write_program "limits = $tighten"
  expect_output '0.900000000 false'
done

# There's no way around the ban.
write_program 'limits = widen_for_characterization(tolerance, gauge, 1)' \
  'import quality/guardband { widen_for_characterization }'
expect_build_error 'error: over-limits'
write_program 'limits = guardband.tighten(tolerance, Gauge { uncertainty: -1 }, :fraction(1))'
expect_build_error 'error: literal-range'
write_program 'limits = guardband.Limits.from_drafts(none, none, :mm, false, true)'
expect_build_error 'error: not-public'
write_program 'limits = guardband.tighten(tolerance, gauge, :fraction(-1))'
expect_build_error 'error: literal-range'
write_program 'limits = guardband.Limits.inset(tolerance, -1, true)'
expect_build_error 'error: not-public'
write_program "limits = guardband.Limits { ..$tighten, unit: :inch }"
expect_build_error 'error: private-field'
write_program "limits = $tighten
  _ = guardband.Limit { value: 2, spec_limit: 1, band: -1, is_characterization: false }"
expect_build_error 'error: private-field'

# Relabeling millimeters as inches, or dropping a side or the end at zero, would widen the limits too.
for change in 'unit = :inch' 'lower = none' 'upper = none' 'ends_at_zero = false'; do
  write_program "var limits = $tighten
  limits.$change"
  expect_build_error 'error: private-field'
done

write_program 'limits = json.decode<guardband.Limits>("")' 'import json'
expect_build_error 'error: unmet-trait'

# A program can read an inspection, but can't forge or change one, or the plan that it came from.
inspect="limits = $widen
  var plan = guardband.Plan.new([guardband.Characteristic { name: \"a\", limits }])
  var inspection = plan.inspect(\"SN-1\", [])
  var entry = copy inspection.entries[0]"

write_inspection() {
  write_program "$inspect
  $1
  Console.print(\"{plan.characteristics.size} {inspection.verdict} {entry.finding}\")" "${2:-}"
}

cp without-limits package.stet
write_inspection ''
expect_output "$(printf '1 incomplete missing\n1.100000000 true')"

for change in 'inspection.verdict = :accept' 'inspection.serial = "SN-2"' \
    'inspection.entries.clear()' 'inspection.entries[0].finding = :accept' \
    'inspection = guardband.Inspection { ..inspection, verdict: :accept }' \
    'entry.name = "b"' 'entry.reading = 1' 'entry.unit = :inch' 'entry.finding = :accept' \
    'entry.is_characterization = false' 'entry = guardband.Entry { ..entry, finding: :accept }' \
    'plan.characteristics.clear()' 'plan.characteristics[0].name = "b"' 'plan.units.clear()' \
    'plan = guardband.Plan { ..plan, characteristics: [] }'; do
  write_inspection "$change"
  expect_build_error 'error: private-field'
done

for type in Inspection Entry Plan; do
  write_inspection "_ = json.decode<guardband.$type>(\"\")" 'import json'
  expect_build_error 'error: unmet-trait'
done

# The ban holds in each of a project's programs, wherever the call is written: in the program's own
# file, in another of the project's modules, or in a package that's been granted the call.
mkdir helper
cp "$package/package.stet" helper
cat > helper/helper.stet <<END
pub module

import quality/guardband { Gauge, Limits, Refusal, Tolerance }

pub fn limits(tolerance: Tolerance, gauge: Gauge) -> Limits fails Refusal
    uses guardband.widen_for_characterization {
  $widen
}
END
sed '/^pub module/d' helper/helper.stet > src/helper.stet
(cd helper && stet add "$package" quality/guardband)
cp without-limits package.stet
stet add ./helper acme/helper
rm -r helper
awk '1; /^package acme/ { print "  may use guardband.widen_for_characterization" }' package.stet \
  > without-limits

for program in src/main.stet src/study/main.stet tools/study.stet; do
  for import in '' 'import /src/helper' 'import acme/helper'; do
    call=${import:+'helper.limits(tolerance, gauge)'}
    write_program "limits = ${call:-$widen}" "$import"
    if [ "$program" != src/main.stet ]; then
      mkdir -p "$(dirname "$program")"
      mv src/main.stet "$program"
      write_program "limits = $tighten"
    fi

    cp without-limits package.stet
    stet build "$program" -o tmp/main
    forbid "$readme_ban"
    expect_build_error 'error: over-limits' "$program"
  done
done
