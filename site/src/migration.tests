import ./calendar { place_of }
import ./helpers { day, junco_yard, miss, rufous_yard, see, watch, watched_daily }
import ./journal { Journal }
import ./season { season_of }

fn migration_on(today: Str, journal: Journal) -> Migration {
  sightings = journal.sightings_of(journal.species()[0])
  season = season_of(sightings, 90) else panic("the bird was seen")
  Migration.of(Seen.of(sightings), season.run, Watched.of(journal), place_of(day(today)))
}

fn usual_dates(it: Migration) -> List<Text> {
  [it.usual_first, it.usual_last].map(usual => usual.map(at => slot_name(slot_at(at))) else "none")
}

test "the usual dates leave out the current year" {
  var journal = rufous_yard("2024-12-01")
  see(edit journal, "Rufous", [("2024-04-25", "2024-09-01")])
  found = migration_on("2024-12-01", journal)
  expect usual_dates(found) == ["Apr 15", "Sep 25"] and found.days_late(2024) == 10
  expect usual_dates(migration_on("2025-03-01", journal)) == ["Apr 17", "Sep 22"]
}

test "the usual dates leave out unsure ends, and fall on the earlier of two middle days" {
  found = migration_on("2024-01-03", junco_yard())
  expect usual_dates(found) == ["Dec 15", "Mar 15"] and found.this_year == 2023
  expect [2020, 2021, 2022, 2023].map(year => found.days_late(year)) == [none, -5, 6, none]
}

test "firsts on both sides of New Year's Day have their middle between them" {
  var journal = watched_daily("2021-01-01", "2023-12-01")
  see(edit journal, "Junco", [("2021-12-28", "2022-03-01"), ("2023-01-07", "2023-03-01")])
  expect usual_dates(migration_on("2023-12-01", journal)) == ["Jan 2", "Mar 1"]
}

test "a bird is expected if it came in half of the past years that have any watched day" {
  var journal = watched_daily("2015-02-01", "2016-12-01")
  see(edit journal, "Bunting", [("2015-07-03", "2015-07-03")])
  watch(edit journal, [("2024-02-01", "2024-04-01")])
  expect migration_on("2024-04-01", journal).is_expected()

  // This day is far from the bunting's season, so Rings doesn't list its year.
  watch(edit journal, [("2020-11-01", "2020-11-01")])
  expect not migration_on("2024-04-01", journal).is_expected()
}

test "a bird that came every year isn't expected without a sure first" {
  var journal = rufous_yard("2024-04-01")
  for year in 2021..=2023 { miss(edit journal, "{year}-04-01", "{year}-04-08") }
  found = migration_on("2024-04-01", journal)
  expect usual_dates(found) == ["none", "Sep 25"] and not found.is_expected()
}

test "an end's words say how sure it is" {
  (sure, unsure) = (End { place: 110, is_sure: true }, End { place: 110, is_sure: false })
  expect [first_name(sure, -1), first_name(sure, none), first_name(unsure, none)]
    == ["Apr 20, 1 day early", "Apr 20", "by Apr 20"]
  expect [last_name(sure, true), last_name(unsure, true), last_name(each(sure, unsure), false)]
    == ["Apr 20", "Apr 20 or later", "Apr 20 so far"]
}
