#!/bin/sh
# Follows README.md from an empty folder, and checks that its programs do what it shows.
. test/projects.sh

mkdir "$work/app"
cd "$work/app"
readme_block 'Getting started' sh | sed 's/DIR/"$1"/' | sh -e -s "$package"

for heading in 'Getting started' 'Inspecting a whole part' 'Widening limits to study a gauge'; do
  readme_block "$heading" stet > src/main.stet
  stet run > printed
  readme_block "$heading" text | diff - printed
done

# The ban works in the block that `stet new` wrote. It stops that last program, and not the next.
readme_block 'Forbidding the marked call' text | grep nobody > ban
sed '/^limits src/r ban' package.stet > with-ban
mv with-ban package.stet
expect_build_error 'over-limits.*refuses [^ ]*widen_for_characterization'

# The readers for saved files are the ones that demo/saved_files.tests tries, and they work here.
readme_block 'Saved tolerances and gauges' stet > src/main.stet

without_imports() { sed -n '/^fn /,$p' "$1"; }
test "$(without_imports src/main.stet)" = "$(without_imports "$package/demo/saved_files.stet")"

cat >> src/main.stet <<'END'

fn main() {
  shaft = read_tolerance(`{"lower":9.95,"upper":10.05,"unit":"mm"}`)
  micrometer = read_gauge(`{"uncertainty":8,"unit":"um"}`)
  features = read_csv<Feature>("name,lower,upper,unit,ends_at_zero\nA,9.95,10.05,mm,false\n")
  instruments = read_csv<Instrument>("id,uncertainty,coverage_factor,unit\nA,8,2,um\n")
  Console.print("{features[0].tolerance.value == shaft} {instruments[0].gauge.value == micrometer}")
}
END
expect_output 'true true'
