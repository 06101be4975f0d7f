#!/bin/sh
# Checks that README.md's readers for saved files are the ones that demo/saved_files.tests tries, and
# that they work in a project that has added the package.
set -e

package=$PWD
app=$(mktemp -d)
trap 'rm -rf "$app"' EXIT
cd "$app"
mkdir src
cp "$package/package.stet" .
stet add "$package" quality/guardband

sed -n '/^## Saved tolerances and gauges/,/^```$/p' "$package/README.md" \
  | sed '1,/^```stet$/d; $d' > src/main.stet

without_imports() { sed -n '/^fn /,$p' "$1"; }
test "$(without_imports src/main.stet)" = "$(without_imports "$package/demo/saved_files.stet")"

cat >> src/main.stet <<'END'

fn main() {
  shaft = read_tolerance(`{"lower":9.95,"upper":10.05,"unit":"mm"}`)
  micrometer = read_gauge(`{"uncertainty":8,"unit":"um"}`)
  features = read_csv<Feature>("name,lower,upper,unit,ends_at_zero\nA,9.95,10.05,mm,false\n")
  instruments = read_csv<Instrument>("id,uncertainty,coverage_factor,unit\nA,8,2,um\n")
  Console.print("{features[0].tolerance.value == shaft} {instruments[0].gauge.value == micrometer}")
}
END
stet build
test "$(tmp/main)" = 'true true'
