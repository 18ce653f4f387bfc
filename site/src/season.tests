import ./calendar { place_of }
import ./helpers { day }

fn season_name(counts: [(Str, u32)], share: Share) -> Text {
  sightings = counts.map(((date, count)) => Sighting { place: place_of(day(date)), count })
  season_of(sightings, share)?.run.name() else "none"
}

test "a season runs across New Year's Day" {
  counts: [(Str, u32)] = [("2022-12-30", 5), ("2023-01-02", 4), ("2023-07-01", 1)]
  expect season_name(counts, 90) == "Dec 30 – Jan 2"
  expect season_name(counts, 50) == "Dec 30"
  expect season_name(counts, 51) == "Dec 30 – Jan 2"
  expect season_name(counts, 91) == "Dec 30 – Jul 1"
}

test "the same date in a leap year and a common one is a season of one day" {
  expect season_name([("2023-03-01", 1), ("2024-03-01", 1)], 100) == "Mar 1"
}

test "a tie goes to the fuller run, and then to the earlier one" {
  expect season_name([("2023-04-01", 4), ("2023-09-01", 5)], 40) == "Sep 1"
  expect season_name([("2023-09-01", 5), ("2023-04-01", 5)], 40) == "Apr 1"
}

test "a run across New Year begins late in the year, so it loses a tie" {
  dates = ["2022-12-31", "2023-01-01", "2023-11-01", "2023-11-02"]
  expect season_name(dates.map(date => (date, 1)), 50) == "Nov 1 – Nov 2"
}

test "a species that was never seen has no season" {
  expect season_name([], 80) == "none"
  expect season_name([("2023-04-01", 0)], 80) == "none"
}

test "a bird that is seen on every date needs the whole calendar" {
  sightings = List.filled_by(366, place => Sighting { place, count: 1 })
  expect season_of(sightings, 100)?.run == Run { first: 0, length: 366 }
}

// This tries every run that begins and ends on a sighting.
fn slow_season(sightings: [Sighting], share: Share) -> Season? {
  all = sightings.sum(it => Int(it.count))
  if all == 0 { return none }
  var found = List<Season>()
  for from in sightings {
    for to in sightings {
      length = (to.place - from.place).floor_mod(366) + 1
      inside = sightings.filter(it => (it.place - from.place).floor_mod(366) < length)
      held = inside.sum(it => Int(it.count))
      if held * 100 < all * share { continue }
      found.push(Season { run: Run { first: from.place % 366, length }, held, total: all })
    }
  }

  found.min_by(it => (it.run.length, -it.held, it.run.first))
}

test "the season is the one that a slow search finds" (counts: List<(u16, u8)>, share: Share) {
  sightings = counts.map(((place, count)) => Sighting { place, count })
  expect season_of(sightings, share) == slow_season(sightings, share)
}
