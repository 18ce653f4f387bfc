import ./calendar { place_of }
import ./flock { birds_of }
import ./helpers { day, journal_of }

test "a winter's lane keeps the days that come before the wheel's first year" {
  log = journal_of([
    ("2021-12-30", "Junco", 1),
    ("2023-12-30", "Junco", 2),
    ("2023-12-31", "Wren", 5),
    ("2024-01-02", "Junco", 3),
  ])
  wheel = Spiral { first_year: 2024, last_year: 2024 }
  strand = chart_of(log, birds_of(log, ["Junco"], 100), wheel).strands[0]
  expect strand.lanes.map(it => it.year) == [2023]
  from = place_of(day("2023-12-30"))
  expect strand.days.filter(it => from <= it.place < from + 4).map(it => it.reading)
    == [:seen(2), :zero, :unwatched, :seen(3)]
}
