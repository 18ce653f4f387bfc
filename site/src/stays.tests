import ./calendar { date_at }
import ./helpers { miss, see, watched_daily }
import ./journal { Journal }

// The years of this season begin on January 1.
const summer = Run { first: 133, length: 100 }

fn report(journal: Journal, season: Run = summer) -> List<Text> {
  stays = stays_of(Seen.of(journal.sightings_of("Wren")), season, Watched.of(journal))
  stays.map((year, stay) => "{year}: {name(stay.first)} to {name(stay.last)}").sorted()
}

fn name(end: End) -> Text {
  date = date_at(end.place) else panic("a sighting has a date")
  if end.is_sure { "{date}" } else { "{date}?" }
}

fn yard(stretches: [(Str, Str)]) -> Journal {
  var journal = watched_daily("2021-01-01", "2024-12-31")
  see(edit journal, "Wren", stretches)
  journal
}

test "a stay runs from a year's earliest sighting to its latest, in any order of logging" {
  var journal = yard([("2021-05-01", "2021-08-31"), ("2023-06-01", "2023-06-01")])
  miss(edit journal, "2021-02-10", "2021-02-10")
  see(edit journal, "Wren", [("2021-02-10", "2021-02-10")])
  see(edit journal, "Wren", [("2021-09-01", "2022-09-01")], count: 0)
  expect report(journal) == ["2021: 2021-02-10 to 2021-08-31", "2023: 2023-06-01 to 2023-06-01"]
}

test "a winter stays whole" {
  expect report(yard([("2021-12-10", "2022-03-20")]), season: Run { first: 350, length: 90 })
    == ["2021: 2021-12-10 to 2022-03-20"]
}

test "another year's sighting within 21 days makes both ends unsure" {
  (next, mark) = each(("2022-01-10", "?"), ("2022-01-11", ""))
  expect report(yard([("2021-06-01", "2021-12-20"), (next, "2022-06-01")]))
    == ["2021: 2021-06-01 to 2021-12-20{mark}", "2022: {next}{mark} to 2022-06-01"]
}

test "eight unwatched days in a row make an end unsure, if all are within its 21" {
  (from, to, stay) = each(
    ("2021-05-01", "2021-05-08", "2021-05-22? to 2021-08-01"),
    ("2021-04-01", "2021-05-07", "2021-05-22 to 2021-08-01"),
    ("2021-05-14", "2021-05-21", "2021-05-22? to 2021-08-01"),
    ("2021-05-15", "2021-05-21", "2021-05-22 to 2021-08-01"),
    ("2021-08-02", "2021-08-09", "2021-05-22 to 2021-08-01?"),
    ("2021-08-02", "2021-08-08", "2021-05-22 to 2021-08-01"),
    ("2021-08-15", "2021-08-22", "2021-05-22 to 2021-08-01?"),
    ("2021-08-16", "2021-09-30", "2021-05-22 to 2021-08-01"),
  )
  var journal = yard([("2021-05-22", "2021-08-01")])
  miss(edit journal, from, to)
  expect report(journal) == ["2021: {stay}"]
}

test "a missing February 29 is one of the eight days" {
  var journal = yard([("2021-03-10", "2021-08-01")])
  miss(edit journal, "2021-02-25", "2021-03-03")
  expect report(journal) == ["2021: 2021-03-10? to 2021-08-01"]
}
