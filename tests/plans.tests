// Plans, with only the names that an importer sees.
import guardband { Name, PlanRefusal }
import ./shaft

test "a plan keeps its characteristics in order" {
  plan = shaft.plan()
  expect plan.characteristics.map(characteristic => characteristic.name)
    == ["diameter", "flatness", "torque"]
  expect plan.characteristics[0].limits == shaft.tightened_diameter()
}

test "a plan of nothing is refused" { expect shaft.plan_named([]) fails :empty_plan }

test "the first name to appear a second time is refused, and printed" {
  expect shaft.plan_named(["a", "b", "b", "a"]) fails :duplicate_name("b")
  expect "{PlanRefusal.duplicate_name("Ø10")}"
    == `the plan has more than one characteristic named "Ø10"`
}

test "names match exactly" {
  expect shaft.plan_named(["é", "É", "é ", "e\u{301}"]).characteristics.size == 4
}

test "typed text that's empty, or could hide a mark, isn't a name" {
  expect Name.of(each("", "a\nb", "a\r", "a\u{1b}[8m", "a\u{202e}", "a\u{2028}")) is none
  expect Name.of(`Ø10, "A"`) == `Ø10, "A"`
}
