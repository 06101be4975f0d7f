// How units are spelled when they're typed, printed or saved.
import guardband { Gauge, Tolerance, Unit, UnitName }
import json
import ./helpers { Instrument, pin, shaft, torque, values }

fn typed(text: Str) -> Unit { Unit.read(text) else panic("it's a unit's name") }

test "a shaft in a typed mm takes an uncertainty in micrometers, however they're typed" {
  tolerance = Tolerance { ..shaft, unit: typed("mm") }
  gauge = Gauge { uncertainty: 8, unit: typed(each("\u{b5}m", "\u{3bc}m", "um")) }
  expect values(guardband.tighten(tolerance, gauge, :fraction(1))) == (9.958, 10.042)
}

test "a pin in a typed inch is reported as in" {
  tolerance = Tolerance { ..pin, unit: typed(each("inch", "in")) }
  limits =
    guardband.tighten(tolerance, Gauge { uncertainty: 12.7, unit: typed("µm") }, :fraction(1))
  expect "{limits}" == """
    lower limit 0.4985 in (spec 0.498, band 0.0005)
    upper limit 0.5015 in (spec 0.502, band 0.0005)
    """
}

test "a typed unit that isn't a length serves a tolerance in the same unit" {
  tolerance = Tolerance { ..torque, unit: typed("N·m") }
  limits =
    guardband.tighten(tolerance, Gauge { uncertainty: 0.5, unit: typed("N·m") }, :fraction(1))
  expect "{limits}" == "lower limit 12.5 N·m (spec 12, band 0.5)"
}

test "a typed unit isn't guessed at" {
  unit = typed(each("MM", "mil", "microns", " mm", "mm ", "inches", "other:mm"))
  expect guardband.tighten(shaft, Gauge { uncertainty: 8, unit }, :fraction(1)) fails :not_a_length
}

test "empty text, or text that can't be a unit's name, gives none" {
  expect Unit.read(each("", "mm\n")) is none
}

test "as README.md warns, bad text that isn't checked means the tolerance's unit" {
  gauge = Gauge { uncertainty: 0.008, unit: Unit.read(each("", "um\n")) }
  expect values(guardband.tighten(shaft, gauge, :fraction(1))) == (9.958, 10.042)
}

test "each unit is printed under its own name" {
  (unit, name): (Unit, Str) =
    each((:m, "m"), (:mm, "mm"), (:um, "um"), (:inch, "in"), (:thou, "thou"), (:other("kg"), "kg"))
  expect "{unit}" == name
}

fn saved_gauge(unit: Str) -> Text { `{"uncertainty":8,"unit":` + json.quote(unit) + "}" }

fn open_instrument(unit: Str) -> Instrument? {
  json.try_decode<Instrument>(`{"gauge":` + saved_gauge(unit) + "}")
}

test "each unit is saved under its own name" {
  (unit, spelling): (Unit, Str) = each(
    (:m, "m"),
    (:mm, "mm"),
    (:um, "um"),
    (:inch, "in"),
    (:thou, "thou"),
    (:other("N·m"), "other:N·m"),
    (:other("mm"), "other:mm"),
  )

  saved = Instrument { gauge: Gauge { uncertainty: 8, unit } }
  expect json.encode(saved).ends_with(`"unit":"` + spelling + `"}}`)
  expect open_instrument(spelling) == saved
}

test "a saved gauge in µm or inch opens, and is saved again with the usual spelling" {
  (spelling, usual) = each(("\u{b5}m", "um"), ("\u{3bc}m", "um"), ("inch", "in"))
  saved_again = json.encode(json.decode_strict<Gauge>(saved_gauge(spelling)))
  expect json.parse(saved_again).at("unit").text() == usual
}

test "a saved unit that's misspelled or lacks its prefix is refused, and not taken for none" {
  unit = each("", "MM", "microns", "N·m", "other:mm\n")
  expect json.decode_strict<Gauge>(saved_gauge(unit)) fails json.Error { path: "unit", .. }
  expect open_instrument(unit) is none
}

const lengths: List<(Text, Unit)> = [
  ("m", :m),
  ("mm", :mm),
  ("um", :um),
  ("\u{b5}m", :um),
  ("\u{3bc}m", :um),
  ("in", :inch),
  ("inch", :inch),
  ("thou", :thou),
]

// Expects the text to be the same length whether it's typed or saved, or else to be a length in
// neither. With the prefix, it's never a length.
fn expect_one_meaning(text: Str) {
  length = lengths.first_where(((spelling, _)) => spelling == text).map(((_, unit)) => unit)
  other = UnitName.of(text).map(name => Unit.other(name))
  expect Unit.read(text) == if text.is_empty() { none } else { length else other }
  expect open_unit("other:{text}") == other
  if not text.starts_with("other:") { expect open_unit(text) == length }
}

// The unit of a saved tolerance, which has to be that of a saved gauge too.
fn open_unit(spelling: Str) -> Unit? {
  saved_tolerance = `{"upper":1,"unit":` + json.quote(spelling) + "}"
  unit = json.try_decode<Tolerance>(saved_tolerance)?.unit
  expect json.try_decode<Gauge>(saved_gauge(spelling))?.unit == unit
  unit
}

test "each spelling of a length means that length, whether it's typed or saved" {
  (spelling, _) = each(lengths)
  expect_one_meaning(spelling)
}

test "no other text is a length, even if it's nearly a spelling of one" (extra: Text) {
  expect_one_meaning(extra)
  for (spelling, _) in lengths {
    expect_one_meaning(spelling + extra)
    expect_one_meaning(extra + spelling)
    expect_one_meaning(spelling.upper_ascii())
  }
}
