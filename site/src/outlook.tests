import ./calendar { place_of }
import ./helpers { busy_yard, day, junco_yard, miss, rufous_yard, see, watched_daily }

fn lines_on(today: Str, journal: Journal) -> List<Text> {
  outlooks_of(journal, place_of(day(today))).map(it => "{it.name}: {it.status.label()}")
}

test "a bird is due, then overdue for 30 days while she watches, and otherwise was due" {
  (today, journal_end, line) = each(
    ("2024-04-10", "2024-04-10", "Due Apr 15"),
    ("2024-04-15", "2024-04-15", "Due Apr 15"),
    ("2024-04-16", "2024-04-15", "1 day overdue"),
    ("2024-05-15", "2024-05-15", "30 days overdue"),
    ("2024-05-16", "2024-05-16", "Was due Apr 15"),
    ("2024-04-25", "2024-04-17", "10 days overdue"),
    ("2024-04-25", "2024-04-16", "Was due Apr 15"),
  )
  expect lines_on(today, rufous_yard(journal_end)) == ["Rufous: {line}"]
}

test "a bird that came is late only if its first is sure" {
  (from, to, line) = each(
    ("2024-03-20", "2024-04-10", "Came Apr 25, 10 days late"),
    ("2024-04-04", "2024-04-11", "Came by Apr 25"),
  )
  var journal = rufous_yard("2024-04-25")
  see(edit journal, "Rufous", [("2024-04-25", "2024-04-25")])
  miss(edit journal, from, to)
  expect lines_on("2024-04-25", journal) == ["Rufous: {line}"]
}

test "a winter bird is overdue across New Year's Day" {
  expect lines_on("2024-01-03", junco_yard()) == ["Junco: 19 days overdue"]
}

test "a bird can be due on February 29 of a common year" {
  (today, line) = each(("2021-02-28", "Due Feb 29"), ("2021-03-01", "1 day overdue"))
  var journal = watched_daily("2020-01-01", today)
  see(edit journal, "Wren", [("2020-02-29", "2020-03-31")])
  expect lines_on(today, journal) == ["Wren: {line}"]
}

test "a bird is year-round once its season is over 270 days" {
  (last, line) = each(("2021-12-25", "Came Mar 1"), ("2021-12-26", "Here all year"))
  var journal = watched_daily("2021-01-01", "2021-12-31")
  see(edit journal, "Wren", [("2021-03-01", last)])
  expect lines_on("2021-12-31", journal) == ["Wren: {line}"]
}

test "due birds come first, then the latest that came, and then the rest by name" {
  var journal = busy_yard()
  see(edit journal, "Allen's", [("2024-02-10", "2024-02-20")])
  see(edit journal, "Vireo", [("2024-04-02", "2024-04-03")])
  for year in 2021..=2023 {
    see(edit journal, "egret", [("{year}-02-01", "{year}-02-10")])
    see(edit journal, "Martin", [("{year}-05-01", "{year}-05-10")])
    see(edit journal, "Kite", [("{year}-06-01", "{year}-06-10")])
  }

  expect lines_on("2024-04-20", journal)[..13] == [
    "Rufous: 5 days overdue", "Martin: Due May 1", "Oriole: Due May 1", "Kite: Due Jun 1",
    "Vireo: Came Apr 2", "Costa's: Came Mar 1, on time", "Allen's: Came Feb 10",
    "Bunting: Last seen May 3, 2022", "Cardinal: Here all year", "Chickadee: Here all year",
    "Dove: Here all year", "egret: Was due Feb 1", "Finch: Here all year",
  ]
}

test "a clock that's far from the journal's years still gives every bird a line" {
  expect lines_on("1970-01-01", rufous_yard("2024-04-10")) == ["Rufous: Last seen Sep 25, 2023"]
  expect lines_on("2999-04-25", rufous_yard("2024-04-10")) == ["Rufous: Was due Apr 15"]
  expect lines_on("2024-04-25", Journal {}) == []
}
