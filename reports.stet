// Writes limits out. Each limit carries its own flag, so a line that's copied from a report can't
// leave the flag behind.

part of guardband

const characterization_mark = " [CHARACTERIZATION ONLY]"

pub Unit is Shown {
  fn text(self) -> Text {
    match self {
      :m => "m"
      :mm => "mm"
      :um => "um"
      :inch => "in"
      :thou => "thou"
      :other(name) => name
    }
  }
}

pub Limit is Shown {
  // The limit's value, as in "9.958" or "9.942 [CHARACTERIZATION ONLY]".
  fn text(self) -> Text uses nothing {
    claim if @is_characterization { result.ends_with(characterization_mark) }

    @marked(shortest(@value))
  }
}

pub Limits is Shown {
  // A line for each limit, as in "lower limit 9.958 mm (spec 9.95, band 0.008)".
  fn text(self) -> Text uses nothing {
    claim if @is_characterization() { result.ends_with(characterization_mark) }

    @sides().map(((side, limit)) => limit.line(side, @unit)).join("\n")
  }
}

type Side = lower | upper

fn Limits.sides(self) -> List<(Side, Limit)> {
  var sides = List<(Side, Limit)>()
  if @lower is some(limit) { sides.push((:lower, limit)) }
  if @upper is some(limit) { sides.push((:upper, limit)) }
  sides
}

fn Limit.line(self, side: Side, unit: Unit) -> Text {
  claim if @is_characterization { result.ends_with(characterization_mark) }

  details = "spec {shortest(@spec_limit)}, band {shortest(@band)}"
  @marked("{side} limit {shortest(@value)} {unit} ({details})")
}

fn Limit.marked(self, text: Str) -> Text {
  if @is_characterization { text + characterization_mark } else { text }
}

fn shortest(measure: Measure) -> Text { measure.text().without_trailing_zeros() }
