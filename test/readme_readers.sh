#!/bin/sh
# Checks that README.md's readers for saved files are the ones that demo/saved_files.tests tries, and
# that they work in a project that has added the package.
. test/projects.sh

new_project app quality/guardband

readme_block 'Saved tolerances and gauges' stet > src/main.stet

without_imports() { sed -n '/^fn /,$p' "$1"; }
test "$(without_imports src/main.stet)" = "$(without_imports "$package/demo/saved_files.stet")"

cat >> src/main.stet <<'END'

fn main() {
  shaft = read_tolerance(`{"lower":9.95,"upper":10.05,"unit":"mm"}`)
  micrometer = read_gauge(`{"uncertainty":8,"unit":"um"}`)
  features = read_csv<Feature>("name,lower,upper,unit,ends_at_zero\nA,9.95,10.05,mm,false\n")
  instruments = read_csv<Instrument>("id,uncertainty,coverage_factor,unit\nA,8,2,um\n")
  Console.print("{features[0].tolerance.value == shaft} {instruments[0].gauge.value == micrometer}")
}
END
expect_output 'true true'
