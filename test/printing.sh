#!/bin/sh
# Prints the package's values from a project that has added it. Stet lets the package's own tests
# print things that an importer can't, so they wouldn't notice if one stopped printing.
. test/projects.sh

new_project app quality/guardband

cat > src/main.stet <<'END'
import json { Json }
import quality/guardband { Gauge }

data Instrument is Json { id: Text, gauge: Gauge }

fn main() {
  Console.print("{Gauge { uncertainty: 0.008 }}")
  Console.print("{Gauge { uncertainty: 8, unit: :um }}")
  Console.print("{Gauge { uncertainty: 0.5, unit: :other("N·m") }}")

  instrument = Instrument { id: "A", gauge: Gauge { uncertainty: 0.008 } }
  Console.print("{instrument}\n{json.encode(instrument)}")
}
END
expect_output 'Gauge { uncertainty: 0.008000000, coverage_factor: 2.000000000 }
Gauge { uncertainty: 8.000000000, coverage_factor: 2.000000000, unit: um }
Gauge { uncertainty: 0.500000000, coverage_factor: 2.000000000, unit: other:N·m }
Instrument { id: "A", gauge: Gauge { uncertainty: 0.008000000, coverage_factor: 2.000000000 } }
{"id":"A","gauge":{"uncertainty":0.008000000,"coverage_factor":2.000000000}}'

# Every public type prints, alone and inside a record of the importer's. These three never did.
types=$(sed -nE 's/^pub (data|type) ([A-Za-z]+).*/\2/p' "$package"/*.stet \
  | grep -vxE 'Tolerance|Reading|Characteristic')

{
  echo 'import quality/guardband'
  for type in $types; do
    echo "pub data Has$type { value: guardband.$type }"
    echo "pub fn Has$type.show(self) -> Text { \"{self} {@value}\" }"
  done
  echo 'fn main() {}'
} > src/main.stet
stet build
