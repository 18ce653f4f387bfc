// The dates that a file or the form may put in the journal.
import time { Date }

// A date before this is taken for a slip of the fingers.
pub const earliest_year = 1900

// Why a date can't go in the journal, as the end of a sentence about it.
pub fn date_problem(date: Date, today: Date) -> Text? {
  if date > today { return "hasn't come yet" }
  if date.year < earliest_year { return "is before {earliest_year}" }
  none
}
