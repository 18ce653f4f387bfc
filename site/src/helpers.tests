import time { Date }
import ./journal { Count, Counts, Journal }

pub fn day(text: Str) -> Date { Date.parse(text) else panic("a test's date is misspelled") }

// Each row is a date, a species and a count.
pub fn journal_of(rows: [(Str, Str, Count)]) -> Journal {
  var journal = Journal {}
  for (date, species, count) in rows {
    journal.days.get_or_insert(day(date), Map())[species] = count
  }

  journal
}

// Every day from `first` to `last` is watched, and no bird is seen.
pub fn watched_daily(first: Str, last: Str) -> Journal {
  Journal { days: Map.of(day(first).through(day(last)), date => (date, Counts())) }
}

// Each stretch is its first day and its last.
pub fn see(edit journal: Journal, species: Str, stretches: [(Str, Str)], count: Count = 1) {
  for (first, last) in stretches {
    for date in day(first).through(day(last)) {
      journal.days.get_or_insert(date, Map())[species] = count
    }
  }
}

pub fn miss(edit journal: Journal, first: Str, last: Str) {
  for date in day(first).through(day(last)) { journal.forget(date) }
}
