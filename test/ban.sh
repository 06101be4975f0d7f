#!/bin/sh
# Checks that README.md's ban stops the marked call by every route, whatever name the package was
# added under.
. test/projects.sh

readme_ban=$(readme_block 'Forbidding the marked call' text)

# Writes the module $1, whose `shaft` makes the marked call under the name $2.
write_study() {
  mkdir -p "$(dirname "$1")"
  cat > "$1" <<END
pub module

import $2 { Limits, Refusal }

pub fn shaft() -> Limits fails Refusal uses guardband.widen_for_characterization {
  $widen
}
END
}

# Adds the project $1 as the package acme/study, with the grant that it asks for. Any other
# arguments go to `stet add`.
add_study() {
  study=$work/$1
  shift
  stet add "$study" acme/study "$@" > add.log 2>&1
  grant=$(grep -o 'may use [a-z0-9_.]*' add.log)
  awk -v grant="$grant" '1; /^package acme/ { print "  " grant }' package.stet > granted
  mv granted package.stet
}

add_trusted_study() {
  stet add "$work/$1" acme/study
  sed 's/^package acme.*/& trusted/' package.stet > trusted
  mv trusted package.stet
}

# A mistake in the ban itself has the same code, so this looks for the call.
expect_banned() {
  expect_build_error 'over-limits.* (uses|refuses) [^ ]*widen_for_characterization'
}

# Expects the program to print widened limits, and then not to build once the project has the ban
# in $1, or else README.md's.
expect_only_ban_stops_it() {
  expect_output "$widened"
  cp package.stet without-ban
  echo "${1:-$readme_ban}" >> package.stet
  expect_banned
  mv without-ban package.stet
}

# Tries the call under the name $1 in the program's own file, in another of the project's modules,
# in a package that's been granted the call, and in a trusted folder.
try_each_route() {
  write_program "limits = $widen" "$1"
  expect_only_ban_stops_it

  write_program "limits = ${widen#guardband.}" "$1 { widen_for_characterization }"
  expect_only_ban_stops_it

  for module in /src/study acme/study bench/study; do
    write_program 'limits = study.shaft()' "$module"
    expect_only_ban_stops_it
  done
}

# Every route is stopped under any name, even one that README.md can't know.
for name in quality/guardband lab/guardband "site$$/guardband"; do
  scope=${name%/*}
  new_project "$scope-study" "$name"
  write_study study.stet "$name"

  new_project "$scope-shop" quality/guardband "$name"
  add_study "$scope-study"
  write_study src/study.stet "$name"
  write_study bench/study.stet "$name"
  echo 'folder bench trusted' >> package.stet
  try_each_route "$name"
done

# The ban holds in a project's other programs too.
cd "$work/quality-shop"
write_program "limits = $tighten" quality/guardband
for program in src/second/main.stet tools/second.stet; do try_each_route quality/guardband; done
program=src/main.stet

# It holds if only a package of the project has the other name.
new_project unaware quality/guardband
add_study lab-study
write_program 'limits = study.shaft()' acme/study
expect_only_ban_stops_it

# A package may bring a different version of this one, which then gets a copy of its own.
mkdir "$work/fork"
cp -R "$package"/*.stet "$package/proofs" "$work/fork"
echo 'pub const edition = 2' >> "$work/fork/guardband.stet"
new_project fork-study
stet add "$work/fork" quality/guardband
write_study study.stet quality/guardband
new_project fork-shop quality/guardband
add_study fork-study --with-its quality/guardband
write_program 'limits = study.shaft()' acme/study
expect_only_ban_stops_it

# A trusted package needs no grant, and is let off a ban on opt-outs, but not one on this call.
new_project trusting quality/guardband
add_trusted_study quality-study
write_program 'limits = study.shaft()' acme/study
expect_only_ban_stops_it

# README.md's line for each name stops a trusted package that uses another.
new_project trusting-lab quality/guardband
add_trusted_study lab-study
write_program 'limits = study.shaft()' acme/study
expect_only_ban_stops_it "$readme_ban
  nobody may use lab/guardband.widen_for_characterization"

# The ban, or just its first line, stops the call and leaves the rest of the package usable.
new_project banning quality/guardband lab/guardband
cp package.stet without-ban
for ban in "$(printf 'limits\n  nobody may use other opt-outs')" "$readme_ban"; do
  { cat without-ban; echo "$ban"; } > package.stet
  for name in quality/guardband lab/guardband; do
    write_program "limits = $widen" "$name"
    expect_banned
    write_program "limits = $tighten" "$name"
    expect_output "$tightened"
  done
done

# The ban forbids other opt-outs too. README.md's line allows one again, but not the marked call.
write_program 'limits = system.any_path("limits.txt")' system
expect_build_error 'over-limits.*system.any_path'
echo "  $(grep -o 'only src/main may use [a-z_.]*' "$package/README.md")" >> package.stet
expect_output limits.txt
write_program "limits = $widen" lab/guardband
expect_banned
