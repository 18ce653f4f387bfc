import ./helpers { journal_of }
import ./sample { sample_journal }

test "each bird gets its own sightings, in the order of the year" {
  log = journal_of([
    ("2023-09-01", "Rufous", 3),
    ("2024-09-05", "Rufous", 7),
    ("2023-02-01", "Wren", 2),
  ])
  birds = birds_of(log, ["Dodo", "Rufous", "Wren"], 80)
  expect birds.map(it => "{it.name}, {it.season.run.name()}, at most {it.record}")
    == ["Wren, Feb 1, at most 2", "Rufous, Sep 1 – Sep 5, at most 7"]
}

test "the share changes no bird's color or position" {
  log = sample_journal()
  birds = birds_of(log, log.species(), each(50, 100))
  expect birds.map(it => it.name).join(" ")
    == "Costa's Broad-billed Rivoli's Berylline Rufous Anna's"
  expect birds.map(it => it.hue) == [275.0, 215.0, 155.0, 95.0, 35.0, 335.0]
}

test "the sample has a season that crosses New Year's Day" {
  log = sample_journal()
  winter = birds_of(log, log.species(), 80).filter(it => it.season.run.crosses_new_year())
  expect winter.map(it => it.name) == ["Anna's"]
}
