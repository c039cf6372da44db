// Why a list is refused, in the words that its writer sees. The CSV library words its own errors.

// The first three are in a line's text, even if that would be valid CSV. The rest are in a row
// whose cells could be read.
pub table Problem | message: Str {
  open_quote      | "a cell holds a line break, or a quote isn't closed"
  carriage_return | "a cell holds a line break, which is a CR with no LF after it"
  comment         | "a list can't have comments, so no row may begin with #"
  no_target       | "the target has no name"
  no_start        | "an observation has to begin with a row at 0 seconds"
  not_later       | "the time isn't later than the row before"
  half_turn       | "a direction is opposite the one before, so add a row between them to say which way"
}

pub data BadLine { line_number: Int, problem: Problem }

BadLine is Shown {
  fn text(self) -> Text { "line {@line_number}: {@problem.message}" }
}

// An empty list most likely means that whatever wrote it failed.
pub data EmptyNight {}

EmptyNight is Shown {
  fn text(self) -> Text { "there are no observations" }
}

// Lists the columns that may have been meant for a missing one. The CSV reader's own list would
// have a repeated name twice, and a long one cut short.
pub fn other_columns_hint(other_names: [Text]) -> Text {
  others = Set.of(other_names).keys()
  if others.is_empty() { return "" }
  listed = others.first_items(3).map(name => "'{name}'").join(" or ")
  "no field matches {listed}{if others.size > 3 { " or some more" } else { "" }}"
}
