import time { Date }
import ./journal { Count, Counts, Journal }

pub fn day(text: Str) -> Date { Date.parse(text) else panic("a test's date is misspelled") }

// Each row is a date, a species and a count.
pub fn journal_of(rows: [(Str, Str, Count)]) -> Journal {
  var journal = Journal {}
  for (date, species, count) in rows {
    journal.days.get_or_insert(day(date), Map())[species] = count
  }

  journal
}

// The first and last of a stretch of days.
pub type Stretch = (Str, Str)

// Each of these days becomes watched, and keeps any counts that it had.
pub fn watch(edit journal: Journal, stretches: [Stretch]) {
  for (first, last) in stretches {
    for date in day(first).through(day(last)) { _ = journal.days.get_or_insert(date, Counts()) }
  }
}

// Every day from `first` to `last` is watched, and no bird is seen.
pub fn watched_daily(first: Str, last: Str) -> Journal {
  var journal = Journal {}
  watch(edit journal, [(first, last)])
  journal
}

pub fn see(edit journal: Journal, species: Str, stretches: [Stretch], count: Count = 1) {
  for (first, last) in stretches {
    for date in day(first).through(day(last)) {
      journal.days.get_or_insert(date, Map())[species] = count
    }
  }
}

pub fn miss(edit journal: Journal, first: Str, last: Str) {
  for date in day(first).through(day(last)) { journal.forget(date) }
}

// Rufous usually comes on April 15 and leaves on September 25. Every day is watched until `last`.
pub fn rufous_yard(last: Str) -> Journal {
  var journal = watched_daily("2021-01-01", last)
  see(edit journal, "Rufous", [
    ("2021-04-10", "2021-09-20"), ("2022-04-15", "2022-09-30"), ("2023-04-20", "2023-09-25"),
  ])
  journal
}

// The journal begins too late for the junco's first winter, and misses the end of its third.
pub fn junco_yard() -> Journal {
  var journal = watched_daily("2021-01-01", "2024-01-03")
  see(edit journal, "Junco", [
    ("2021-01-02", "2021-03-10"), ("2021-12-10", "2022-03-20"), ("2022-12-21", "2023-03-01"),
  ])
  miss(edit journal, "2023-03-02", "2023-03-09")
  journal
}

// Three migrants, a stray, and eight birds that are there every day, until April 20, 2024.
pub fn busy_yard() -> Journal {
  var journal = rufous_yard("2024-04-20")
  for year in 2021..=2023 {
    see(edit journal, "Oriole", [("{year}-05-01", "{year}-08-31")])
  }

  for year in 2021..=2024 {
    see(edit journal, "Costa's", [("{year}-03-01", "{year}-03-31")])
  }

  see(edit journal, "Bunting", [("2022-05-03", "2022-05-03")])
  residents = ["Cardinal", "Chickadee", "Dove", "Finch", "Jay", "Sparrow", "Titmouse", "Wren"]
  for index, name in residents {
    see(edit journal, name, [("2021-01-01", "2024-04-20")], count: 8 - index)
  }

  journal
}

// One day with twenty species, whose names are long.
pub fn big_day() -> Journal {
  var journal = Journal {}
  for index, color in ["Ruby", "Blue", "Gold", "Rose", "Gray"] {
    for part in ["throated", "breasted", "whiskered", "shouldered"] {
      name = "{color}-{part} Hummingbird"
      see(edit journal, name, [("2024-03-05", "2024-03-05")], count: 1 + 7 * index)
    }
  }

  journal
}
