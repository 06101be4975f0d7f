// The private helpers that the reports share. The reports themselves are tested in tests/.

test "a number in a report reads back exactly" (measure: Measure) {
  expect Measure.read(shortest(measure)) == measure
}
