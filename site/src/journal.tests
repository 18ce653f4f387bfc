import ./helpers { day, journal_of }

fn readings(journal: Journal, from: Str, days: Size) -> List<Reading> {
  List.filled_by(days, offset => journal.reading(place_of(day(from)) + offset, "Rufous"))
}

test "a day that wasn't watched is not a zero" {
  journal = journal_of([
    ("2023-02-27", "Rufous", 3),
    ("2023-03-01", "Rufous", 0),
    ("2023-03-02", "Anna's", 2),
  ])
  expect readings(journal, "2023-02-27", 5) == [:seen(3), :unwatched, :no_such_day, :zero, :zero]
}

test "a forgotten day goes back to being unwatched" {
  var journal = journal_of([("2023-05-01", "Rufous", 3), ("2023-05-02", "Rufous", 1)])
  journal.forget(day("2023-05-01"))
  expect readings(journal, "2023-05-01", 2) == [:unwatched, :seen(1)]
}

fn counts_from(pairs: List<(Text, Count)>) -> Counts { Map.of_pairs(pairs) }

test "logging a day replaces all of it, and leaves the others" {
  var journal = journal_of([("2023-05-01", "Rufous", 3), ("2023-05-02", "Rufous", 1)])
  for _ in 0..2 {
    journal.log_day(day("2023-05-02"), counts_from([("Anna's", 1)]))
    journal.log_day(day("2023-05-03"), counts_from([("Rufous", 4)]))
    expect readings(journal, "2023-05-01", 3) == [:seen(3), :zero, :seen(4)]
  }
}

test "a file's count replaces both spellings in a journal that isn't joined" {
  var journal = journal_of([
    ("2023-05-01", "House Wren", 1),
    ("2023-05-01", "House  Wren", 2),
    ("2023-05-01", "Rufous", 4),
  ])
  journal.apply_file(journal_of([("2023-05-01", "House Wren", 3)]))
  expect journal == journal_of([("2023-05-01", "House Wren", 3), ("2023-05-01", "Rufous", 4)])
}

test "a removal takes both spellings in a journal that isn't joined, and its days stay watched" {
  var journal = journal_of([
    ("2023-05-01", "House Wren", 1),
    ("2023-05-01", "House  Wren", 2),
    ("2023-05-02", "House  Wren", 2),
    ("2023-05-02", "Rufous", 4),
    ("2023-05-03", "House Wren", 0),
  ])
  expect journal.days_with("House Wren") == 2
  for name in ["House Wren", "HOUSE WREN"] { journal.remove(name) }
  expect journal.species() == ["Rufous"] and journal.removed == ["House Wren"]
  expect readings(journal, "2023-05-01", 4) == [:zero, :seen(4), :zero, :unwatched]
}

test "a day's count allows a removed bird again under any spelling, but a zero doesn't" {
  var journal = Journal { removed: ["Anna's", "Jay", "Wren"] }
  journal.log_day(day("2023-05-01"), counts_from([("ANNA’S", 1), ("Jay", 0)]))
  expect journal.removed == ["Jay", "Wren"]
}

test "only birds that were seen are species and sightings" {
  journal = journal_of([
    ("2023-05-01", "Rufous", 3),
    ("2023-05-02", "Rufous", 0),
    ("2023-05-02", "Costa's", 0),
    ("2023-05-02", "Anna's", 1),
  ])
  expect journal.species() == ["Anna's", "Rufous"]
  expect journal.sightings_of("Rufous") == [Sighting { place: 2023 * 366 + 121, count: 3 }]
}

test "joined counts come to 1,000,000 at most" {
  var journal = journal_of([("2024-03-01", "Anna's", 600_000), ("2024-03-01", "Annaʼs", 400_001)])
  journal.join_spellings()
  expect journal == journal_of([("2024-03-01", "Anna's", 1_000_000)])
}
