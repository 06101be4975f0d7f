// Numbers and their units: how a unit is typed, printed and saved, and how lengths in different
// units are compared.

part of guardband

// A reading, a limit or a band. It's an exact decimal, so 10.05 means just what the drawing says.
// Its smallest step is 0.000000001, and its `units` field counts those steps.
pub type Measure = Decimal(9)

// `other` is for anything that isn't a length, as in `:other("N·m")`.
pub type Unit = m | mm | um | inch | thou | other(UnitName)

// A line break or a terminal's escape code in a name could hide part of a report.
pub type UnitName = Text where not it.chars.any(c => c.is_unsafe_to_print())

// Reads a typed unit, such as "µm" or "N·m". Nothing is guessed, so "MM" is a unit that isn't a
// length. Returns none if the text is empty, or can't be a unit's name.
pub fn Unit.read(text: Str) -> Unit? uses nothing {
  if text.is_empty() { return none }
  length_spelled(text) else :other(try UnitName.of(text))
}

// A µ may be the micro sign or the Greek letter, which look alike.
table length_spelled(text: Str) -> Unit? {
  "m"                             => :m
  "mm"                            => :mm
  "um" or "\u{b5}m" or "\u{3bc}m" => :um
  "in" or "inch"                  => :inch
  "thou"                          => :thou
  else                            => none
}

pub Unit is Shown {
  fn text(self) -> Text {
    match self {
      :m => "m"
      :mm => "mm"
      :um => "um"
      :inch => "in"
      :thou => "thou"
      :other(name) => name
    }
  }
}

// How a unit is spelled in a program's own files, which couldn't hold a Gauge without this. The
// prefix keeps `:other("mm")` apart from `:mm`.
pub Unit is StandIn {
  fn stand_in(self) -> Text {
    if self is :other(name) { "other:{name}" } else { "{self}" }
  }

  fn from_stand_in(take text: Text) -> Unit? {
    if text.strip_prefix("other:") is some(name) { return :other(try UnitName.of(name)) }
    length_spelled(text)
  }
}

type Nanometers = Int where 1 <= it <= 1_000_000_000

table nanometers(unit: Unit) -> Nanometers? {
  :m        => 1_000_000_000
  :mm       => 1_000_000
  :um       => 1_000
  :inch     => 25_400_000
  :thou     => 25_400
  :other(_) => none
}

// What to multiply by to put every length in one unit. Other units are never converted.
fn scale_of(unit: Unit) -> Nanometers { nanometers(unit) else 1 }

fn are_comparable(a: Unit, b: Unit) -> Bool {
  a == b or (nanometers(a) is not none and nanometers(b) is not none)
}

// A count of a Measure's steps, with room for an answer that's too large to be a Measure.
type WideSteps = i128 where -(1 << 100) <= it <= 1 << 100

// A count of a Measure's steps, times the `scale_of` their unit. Lengths in different units can be
// compared exactly in this form. Dividing by a unit's scale gives WideSteps in that unit.
type ScaledSteps = i128 where -(1 << 100) <= it <= 1 << 100

fn scaled(value: Measure, unit: Unit) -> ScaledSteps { i128(value.units) * scale_of(unit) }
