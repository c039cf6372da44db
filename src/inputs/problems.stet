// Why a list is refused, in the words that its writer sees. The CSV library words its own errors.

pub table Problem | message: Str {
  no_target       | "the target has no name"
  no_start        | "an observation has to begin with a row at 0 seconds"
  not_later       | "the time isn't later than the row before"
  half_turn       | "a direction is opposite the one before, so add a row between them to say which way"
}

pub data BadRow { line: Int, problem: Problem }

BadRow is Shown {
  fn text(self) -> Text { "line {@line}: {@problem.message}" }
}

// What a line can't have, even if it would be valid CSV.
pub table Flaw    | message: Str {
  open_quote      | "a cell holds a line break, or a quote isn't closed"
  carriage_return | "a cell holds a line break, which is a CR with no LF after it"
  comment         | "a list can't have comments, so no row may begin with #"
}

pub data BadLine { line: Int, flaw: Flaw }

BadLine is Shown {
  fn text(self) -> Text { "line {@line}: {@flaw.message}" }
}

// An empty list most likely means that whatever wrote it failed.
pub data EmptyNight {}

EmptyNight is Shown {
  fn text(self) -> Text { "there are no observations" }
}
