import time { Date }
import ./journal { Count, Journal }

pub fn day(text: Str) -> Date { Date.parse(text) else panic("a test's date is misspelled") }

// Each row is a date, a species and a count.
pub fn journal_of(rows: [(Str, Str, Count)]) -> Journal {
  var journal = Journal {}
  for (date, species, count) in rows {
    journal.days.get_or_insert(day(date), Map())[species] = count
  }

  journal
}
