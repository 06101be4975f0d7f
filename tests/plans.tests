// Plans, with only the names that an importer sees.
import guardband { Name, PlanRefusal }
import ./helpers { plan_named, shaft_plan, tightened_diameter }

test "a plan keeps its characteristics in order" {
  plan = shaft_plan()
  expect plan.characteristics.map(characteristic => characteristic.name)
    == ["diameter", "flatness", "torque"]
  expect plan.characteristics[0].limits == tightened_diameter()
}

test "a plan of nothing is refused" {
  expect plan_named([]) fails :empty_plan
  expect "{PlanRefusal.empty_plan}" == "the plan has no characteristics"
}

test "the first name to appear a second time is refused, and printed" {
  expect plan_named(["a", "b", "b", "a"]) fails :duplicate_name("b")
  expect "{PlanRefusal.duplicate_name("Ø10")}"
    == `the plan has more than one characteristic named "Ø10"`
}

test "names match exactly" {
  expect plan_named(["é", "É", "é ", "e\u{301}"]).characteristics.size == 4
}

test "typed text that's empty, or could hide a mark, isn't a name" {
  expect Name.of(each("", "a\nb", "a\r", "a\u{1b}[8m", "a\u{202e}", "a\u{2028}")) is none
  expect Name.of(`Ø10, "A"`) == `Ø10, "A"`
}
