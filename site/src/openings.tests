import ./calendar { slot_name }
import ./flock { Bird, birds_of }
import ./helpers { Stretch, day, journal_of, see, watch }

// A wren is seen on each of `seen`, and the yard is watched through each of `watches` too. These
// verdicts are against the first day of `usual`, so that one year alone can be early or late.
fn report(seen: [Str], watches: [Stretch], usual: Run) -> List<Text> {
  var log = journal_of(seen.map(date => (date, "Wren", 1)))
  watch(edit log, watches)
  found = visits(log.sightings_of("Wren"), usual, 100, Watched.of(log))
  found.map(it => "{it.name(usual)}: {it.timing.label()}")
}

const april = Run { first: 91, length: 30 }
const always: [Stretch; 1] = [("2021-06-01", "2024-10-01")]

test "each year is early, late, on time or missed" {
  expect report(["2022-03-29", "2022-04-20", "2024-04-02"], always, april)
    == ["2022: 3 days early", "2023: not seen", "2024: 1 day late"]
}

test "a leap year doesn't make the same date late" {
  expect report(["2022-04-01", "2023-04-01", "2024-04-01"], always, april)
    == ["2022: on time", "2023: on time", "2024: on time"]
}

test "a common year that was watched every day is judged, though it has no February 29" {
  seen = ["2022-03-01", "2024-03-01"]
  expect report(seen, always, Run { first: 59, length: each(30, 1) })
    == ["2022: 1 day late", "2023: not seen", "2024: 1 day late"]
}

test "a missing February 29 is part of any break that touches it" {
  from_leap_day = Run { first: 59, length: 30 }
  (last_before_break, opening, verdict) = each(
    ("2023-02-21", "2023-03-01", "too little watched"),
    ("2023-02-22", "2023-03-01", "1 day late"),
    ("2023-02-28", "2023-03-08", "too little watched"),
    ("2023-02-28", "2023-03-07", "7 days late"),
  )
  watches = [("2023-02-01", last_before_break), (opening, "2023-04-01")]
  expect report([opening], watches, from_leap_day) == ["2023: {verdict}"]
}

test "a missing February 29 between two watched days counts toward one day in ten" {
  watches = [("2023-02-28", "2023-03-01")]
  expect report([], watches, Run { first: 45, length: 30 }) == ["2023: not seen"]
  expect report([], watches, Run { first: 45, length: 31 }) == ["2023: too little watched"]
}

test "a winter is one visit, even if the bird only comes in January" {
  from_christmas = Run { first: 359, length: 30 }
  seen = ["2021-12-20", "2022-01-15", "2023-01-04", "2023-12-25"]
  expect report(seen, always, from_christmas)
    == ["2021–22: 5 days early", "2022–23: 10 days late", "2023–24: on time"]
}

test "a January bird that comes in December is early" {
  january = Run { first: 0, length: 31 }
  expect report(["2022-12-30"], [("2022-12-29", "2023-02-01")], january) == ["2023: 2 days early"]
}

test "a bird isn't late because the birder was away" {
  expect report(["2023-04-11"], [("2023-04-09", "2023-05-01")], april)
    == ["2023: too little watched"]
  expect report(["2023-04-11"], [("2023-04-08", "2023-05-01")], april) == ["2023: 10 days late"]
}

test "a season that has only begun isn't judged" {
  expect report(["2023-03-20"], [("2023-03-01", "2023-04-05")], april)
    == ["2023: too little watched"]
}

test "watching once a week is enough" {
  sundays = ["2023-04-02", "2023-04-09", "2023-04-23", "2023-04-30"].map(date => (date, date))
  expect report(["2023-04-16"], sundays, april) == ["2023: 15 days late"]
}

test "a weekend watcher gets a verdict, whichever weekend after her first the bird comes" {
  weekends =
    day("2023-01-07").through(day("2023-06-30")).chunks(7).map(it => ("{it[0]}", "{it[1]}"))
  for (saturday, _) in weekends[1..] {
    found = report([saturday], weekends.map(it => (it.0[..], it.1[..])), april)
    expect found.size == 1 and found != ["2023: too little watched"]
  }
}

test "a season that joins the two ends of its year has no arrival" {
  expect report(["2022-11-01", "2023-10-01"], [("2023-01-01", "2023-06-01")], april)
    == ["2023: no clear arrival"]
}

test "every sighting is in exactly one visit" (places: List<u16>, usual: Run, share: Share) {
  sightings = places.map(place => Sighting { place, count: 1 })
  found = visits(sightings, usual, share, Watched { places: Set() })
  expect found.sum(it => it.season?.total else 0) == places.size
  for it in found {
    expect it.season?.total == places.count(place => it.from <= place < it.from + 366)
  }
}

// One wren is seen on each day of `stays`, and its season holds them all.
fn wren(stays: [Stretch], watches: [Stretch]) -> Bird {
  var log = Journal {}
  watch(edit log, watches)
  see(edit log, "Wren", stays)
  birds_of(log, ["Wren"], 100)[0]
}

fn verdicts(bird: Bird) -> List<Text> {
  bird.visits.map(it => "{it.name(bird.season.run)}: {it.timing.label()}")
}

fn usual_opening(bird: Bird) -> Text? { bird.usual_opening().map(slot_name) }

const ninety_days: Stretch = ("2021-04-01", "2021-06-29")
const all_of_2021: Stretch = ("2021-01-01", "2021-12-31")

test "a bird is only missing if one in ten of its season's days were watched" {
  (from, to, verdict) = each(
    ("2022-05-15", "2022-05-15", "too little watched"),
    ("2022-05-11", "2022-05-18", "too little watched"),
    ("2022-05-11", "2022-05-19", "not seen"),
  )
  bird = wren([ninety_days], [all_of_2021, (from, to)])
  expect verdicts(bird) == ["2021: on time", "2022: {verdict}"]
  expect usual_opening(bird) == "Apr 1"
}

test "two days' watching in a year doesn't make a bird late" {
  bird =
    wren([ninety_days, ("2022-05-15", "2022-05-15")], [all_of_2021, ("2022-04-23", "2022-04-23")])
  expect verdicts(bird) == ["2021: on time", "2022: too little watched"]
  expect usual_opening(bird) == "Apr 1"
}

test "a late bird is judged after a break of seven days of the wait, but not of eight" {
  (opening, last_before_break, first_after_break, verdict) = each(
    ("2023-05-01", "2023-04-23", "2023-05-01", "30 days late"),
    ("2023-05-01", "2023-04-22", "2023-05-01", "too little watched"),
    ("2023-04-11", "2023-03-19", "2023-04-08", "10 days late"),
    ("2023-04-11", "2023-03-31", "2023-04-09", "too little watched"),
    ("2023-04-17", "2023-03-31", "2023-04-09", "16 days late"),
  )
  bird = wren(
    [ninety_days, ("2022-04-01", "2022-06-29"), (opening, "2023-06-29")],
    [("2021-01-01", last_before_break), (first_after_break, "2023-12-31")],
  )
  expect verdicts(bird) == ["2021: on time", "2022: on time", "2023: {verdict}"]
}

test "a bird that was there when the journal began isn't judged" {
  bird = wren([ninety_days], [])
  expect verdicts(bird) == ["2021: too little watched"] and usual_opening(bird) is none
}

test "years are measured against the middle one's opening" {
  bird = wren(
    [("2021-04-10", "2021-04-19"), ("2022-04-15", "2022-04-24"), ("2023-04-20", "2023-04-29")],
    [("2021-01-01", "2023-12-31")],
  )
  expect bird.season.run.name() == "Apr 10 – Apr 29" and usual_opening(bird) == "Apr 15"
  expect verdicts(bird) == ["2021: 5 days early", "2022: on time", "2023: 5 days late"]
}

test "two winters are measured against the earlier of the days midway between their openings" {
  bird = wren(
    [("2020-12-28", "2021-01-20"), ("2022-01-04", "2022-01-20")],
    [("2020-07-01", "2022-06-30")],
  )
  expect bird.season.run.name() == "Dec 28 – Jan 20" and usual_opening(bird) == "Dec 31"
  expect verdicts(bird) == ["2020–21: 3 days early", "2021–22: 4 days late"]
}

test "the wait still runs from the season's first day, and an unjudged year doesn't move the opening" {
  bird = wren(
    [("2021-04-01", "2021-06-29"), ("2022-04-21", "2022-06-29"), ("2023-04-15", "2023-06-29")],
    [("2021-01-01", "2023-03-31"), ("2023-04-09", "2023-12-31")],
  )
  expect usual_opening(bird) == "Apr 11"
  expect verdicts(bird) == ["2021: 10 days early", "2022: 10 days late", "2023: too little watched"]
}
