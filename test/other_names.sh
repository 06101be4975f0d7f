#!/bin/sh
# Checks that README.md's ban stops the marked call, whatever name the package was added under.
set -e

package=$PWD
work=$(mktemp -d)
trap 'rm -rf "$work"' EXIT
cd "$work"

# The first `limits` block in README.md.
readme_ban=$(awk '/^limits$/ { found = 1 } found && /^```/ { exit } found' "$package/README.md")

shaft='guardband.Tolerance { lower: 9.95, upper: 10.05, unit: :mm }'
gauge='guardband.Gauge { uncertainty: 0.008 }'
widen="guardband.widen_for_characterization($shaft, $gauge, 1)"
tighten="guardband.tighten($shaft, $gauge, :fraction(1))"

widened='lower limit 9.942 mm (spec 9.95, band -0.008) [CHARACTERIZATION ONLY]
upper limit 10.058 mm (spec 10.05, band -0.008) [CHARACTERIZATION ONLY]'
tightened='lower limit 9.958 mm (spec 9.95, band 0.008)
upper limit 10.042 mm (spec 10.05, band 0.008)'

# Makes the project $1, adds this package to it under each of the other names, and goes there.
new_project() {
  mkdir -p "$work/$1/src"
  cd "$work/$1"
  shift
  cp "$package/package.stet" .
  for added in "$@"; do stet add "$package" "$added"; done
}

# Writes the module $1, whose `shaft` makes the marked call under the name $2.
write_study() {
  cat > "$1" <<END
pub module

import $2 { Limits, Refusal }

pub fn shaft() -> Limits fails Refusal uses guardband.widen_for_characterization {
  $widen
}
END
}

# Adds the project $1 as the package acme/study, with the grant that it asks for. Any other
# arguments go to `stet add`.
add_study() {
  study=$work/$1
  shift
  stet add "$study" acme/study "$@" > add.log 2>&1
  grant=$(grep -o 'may use [a-z0-9_.]*' add.log)
  awk -v grant="$grant" '1; /^package acme/ { print "  " grant }' package.stet > granted
  mv granted package.stet
}

add_trusted_study() {
  stet add "$work/$1" acme/study
  sed 's/^package acme.*/& trusted/' package.stet > trusted
  mv trusted package.stet
}

# Writes a program that imports $1 and prints $2.
write_program() {
  cat > src/main.stet <<END
import $1

fn main() {
  limits = $2
  Console.print("{limits}")
}
END
}

expect_output() {
  stet build
  test "$(tmp/main)" = "$1"
}

expect_banned() {
  if stet build > build.log 2>&1; then
    echo "This shouldn't have built:"
    cat package.stet src/main.stet
    exit 1
  fi

  # A mistake in the ban itself has the same code, so look for the call.
  grep -E 'error: over-limits.* (uses|refuses) [^ ]*widen_for_characterization' build.log \
    || { cat build.log; exit 1; }
}

# A package that added this one under another name can't widen limits for a project with the ban.
new_project study lab/guardband
write_study study.stet lab/guardband
new_project shop quality/guardband
add_study study
write_program acme/study 'study.shaft()'
expect_output "$widened"
echo "$readme_ban" >> package.stet
expect_banned

# Nor can a project that adds both names itself, though it can tighten them under either.
new_project both quality/guardband lab/guardband
echo "$readme_ban" >> package.stet
for name in quality/guardband lab/guardband; do
  write_program "$name" "$widen"
  expect_banned
  write_program "$name" "$tighten"
  expect_output "$tightened"
done

# Expects the program to print widened limits, and then not to build once the project has the ban.
expect_only_ban_stops_it() {
  expect_output "$widened"
  cp package.stet without-ban
  echo "$readme_ban" >> package.stet
  expect_banned
  mv without-ban package.stet
}

# The same goes for any name, even one that README.md can't know, wherever the call is written.
for name in quality/guardband lab/guardband "site$$/guardband"; do
  scope=${name%/*}
  new_project "$scope-study" "$name"
  write_study study.stet "$name"
  new_project "$scope-shop" quality/guardband "$name"

  write_program "$name" "$widen"
  expect_only_ban_stops_it

  add_study "$scope-study"
  write_program acme/study 'study.shaft()'
  expect_only_ban_stops_it

  mkdir bench
  write_study bench/bench.stet "$name"
  echo 'folder bench trusted' >> package.stet
  write_program bench 'bench.shaft()'
  expect_only_ban_stops_it
done

# A package may bring a different version of this one, which then gets a copy of its own.
cd "$work"
mkdir fork
cp -R "$package"/*.stet "$package/proofs" fork
echo 'pub const edition = 2' >> fork/guardband.stet
new_project fork-study
stet add "$work/fork" quality/guardband
write_study study.stet quality/guardband
new_project fork-shop quality/guardband
add_study fork-study --with-its quality/guardband
write_program acme/study 'study.shaft()'
expect_only_ban_stops_it

# A trusted package needs no grant, and is let off a ban on opt-outs, but not one on this call.
new_project trusting quality/guardband
add_trusted_study quality-study
write_program acme/study 'study.shaft()'
expect_only_ban_stops_it

# README.md's line for each name stops a trusted package that uses another.
new_project trusting-lab quality/guardband
add_trusted_study lab-study
write_program acme/study 'study.shaft()'
expect_output "$widened"
echo "$readme_ban" >> package.stet
echo '  nobody may use lab/guardband.widen_for_characterization' >> package.stet
expect_banned

# The ban forbids other opt-outs too. README.md's line allows one again, but not the marked call.
cd "$work/both"
write_program system 'system.any_path("limits.txt")'
if stet build > build.log 2>&1; then exit 1; fi
grep 'error: over-limits.*system.any_path' build.log
echo "  $(grep -o 'only src/main may use [a-z_.]*' "$package/README.md")" >> package.stet
expect_output limits.txt
write_program lab/guardband "$widen"
expect_banned
