// Splits a species' sightings into years, and says whether each year's season opened early or late.
import time { Date }
import ./calendar {
  Place, Run, new_year, only_leap_days_are_empty, place_of, slot_at, slots_per_year, year_at,
}
import ./journal { Journal }
import ./median { is_median, median }
import ./season { Season, Share, Sighting, is_season, season_ends_are_sightings, season_of, total }
import ./watched { Watched, was_watched }

// How a year's own opening compares with the usual opening.
pub type Timing =
  | early(days: Int)
  | on_time
  | late(days: Int)
  | unsure    // Too many days went unwatched to tell.
  | all_year  // The season runs through the time when the bird is usually away.
  | not_seen

// One year of one species. It runs from the middle of one off-season to the middle of the next, so
// a winter stays in one piece. `year` is the one in which its usual season opens.
pub data Visit { year: Int, from: Place, season: Season?, timing: Timing }

// The place just after its last one.
pub fn Visit.end(self) -> Place { @from + slots_per_year }

// All of a species' years. Its usual opening is `usual_wait` days after its usual season's first
// day, or before it if that's negative. It has none unless some year is early, on time or late.
pub data Openings { visits: List<Visit>, usual_wait: Int? }

// How many days before the usual season a species' year begins.
fn lead(usual: Run) -> Int {
  // As many days follow the season, or one more.
  claim result <= slots_per_year - result - usual.length <= result + 1

  (slots_per_year - usual.length) / 2
}

// The place where one of a species' years begins.
spec fn start_of(year: Int, usual: Run) -> Int { year * slots_per_year + usual.first - lead(usual) }

pub spec fn is_in_year(place: Int, year: Int, usual: Run) -> Bool {
  start_of(year, usual) <= place < start_of(year, usual) + slots_per_year
}

spec fn seen_in(year: Int, sightings: [Sighting], usual: Run) -> [Sighting] {
  sightings.filter(it => is_in_year(it.place, year, usual))
}

// The year of the visit that a place belongs to.
pub fn visit_year(place: Place, usual: Run) -> Int {
  claim is_in_year(place, result, usual)

  year_at(place - usual.first + lead(usual))
}

// A visit has the season of its own year's sightings, and the verdict on that season.
spec fn is_visit(
  found: Visit,
  sightings: [Sighting],
  usual: Run,
  usual_wait: Int,
  share: Share,
  watched: Watched,
) -> Bool {
  seen = seen_in(found.year, sightings, usual)
  has_own_season = if found.season is some(own) {
    total(seen) > 0 and is_season(own, seen, share)
  } else {
    total(seen) == 0
  }

  due = found.year * slots_per_year + usual.first
  found.from == start_of(found.year, usual)
    and has_own_season
    and is_verdict(found.timing, found.season?.run, usual, usual_wait, due, watched)
}

// A year is listed if the bird was seen in it, or if any of its usual season was watched.
spec fn is_listed(year: Int, sightings: [Sighting], usual: Run, watched: Watched) -> Bool {
  seen_in(year, sightings, usual).size > 0
    or any place in watched.places { usual.has(slot_at(place)) and is_in_year(place, year, usual) }
}

// Each year that's to be listed is there once, in order, and no other is.
spec fn are_visits(
  found: [Visit],
  sightings: [Sighting],
  usual: Run,
  usual_wait: Int,
  share: Share,
  watched: Watched,
) -> Bool {
  every it in found { is_visit(it, sightings, usual, usual_wait, share, watched) }
    and every at in 1..found.size { found[at - 1].year < found[at].year }
    and every year: Int {
      is_listed(year, sightings, usual, watched) == any it in found { it.year == year }
    }
}

// Of the years that are early, on time or late, at most half are early and at most half are late.
pub spec fn are_balanced(found: [Visit]) -> Bool {
  judged = found.count(it => it.timing is :early(_) | :on_time | :late(_))
  found.count(it => it.timing is :early(_)) * 2 <= judged
    and found.count(it => it.timing is :late(_)) * 2 <= judged
}

// For each year that's early, on time or late, the days from the usual season's first to its own.
spec fn waits_of(found: [Visit], usual_wait: Int) -> [Int] {
  found.filter_map(it => it.timing.days_late()).map(days => usual_wait + days)
}

// The years are measured against the usual opening, which is the median of their own.
pub spec fn are_openings(
  found: [Visit],
  usual_wait: Int?,
  sightings: [Sighting],
  usual: Run,
  share: Share,
  watched: Watched,
) -> Bool {
  waits = waits_of(found, usual_wait else 0)
  are_visits(found, sightings, usual, usual_wait else 0, share, watched)
    and if usual_wait is some(middle) { is_median(middle, waits) } else { waits.is_empty() }
}

// `usual` is the season of all the years together.
pub fn Openings.of(sightings: [Sighting], usual: Run, share: Share, watched: Watched) -> Openings {
  claim are_openings(result.visits, result.usual_wait, sightings, usual, share, watched)
  claim are_balanced(result.visits)

  found = visits(sightings, usual, share, watched)
  usual_wait = median(found.filter_map(it => it.timing.days_late()))
    else return Openings { visits: found, usual_wait: none }
  measured = found.map(it => Visit { ..it, timing: it.timing.against(usual_wait) })
  proof measuring_keeps_waits(found, measured, usual_wait)
  prove every at, it in measured {
    it.year == found[at].year and is_visit(it, sightings, usual, usual_wait, share, watched)
  }

  Openings { visits: measured, usual_wait }
}

proof fn measuring_keeps_waits(found: [Visit], measured: [Visit], usual_wait: Int) {
  require measured.size == found.size
  require every at, it in measured { is_measured(it.timing, found[at].timing, usual_wait) }

  spec waits = found.filter_map(it => it.timing.days_late())
  claim waits_of(measured, usual_wait) == waits
  claim measured.count(it => it.timing is :early(_) | :on_time | :late(_)) == waits.size
  claim measured.count(it => it.timing is :early(_)) == waits.count(it => it < usual_wait)
  claim measured.count(it => it.timing is :late(_)) == waits.count(it => it > usual_wait)

  last = found.size - 1
  if last >= 0 {
    measuring_keeps_waits(found[..last], measured[..last], usual_wait)
  }
}

// Whether `verdict` says of the usual opening what `first` says of the season's first day.
spec fn is_measured(verdict: Timing, first: Timing, usual_wait: Int) -> Bool {
  match verdict {
    :early(days) => days > 0 and first.days_late() == usual_wait - days
    :on_time => first.days_late() == usual_wait
    :late(days) => days > 0 and first.days_late() == usual_wait + days
    else => verdict == first
  }
}

// Which years are judged doesn't depend on the usual opening, so these are measured against the
// usual season's first day until that's known.
fn visits(sightings: [Sighting], usual: Run, share: Share, watched: Watched) -> List<Visit> {
  claim are_visits(result, sightings, usual, 0, share, watched)

  by_year = split_by_year(sightings, usual, watched)
  found = by_year.map((year, seen) => visit(year, season_of(seen, share), usual, watched))
  found.sorted_by(it => it.year)
}

fn split_by_year(sightings: [Sighting], usual: Run, watched: Watched) -> Map<Int, List<Sighting>> {
  claim every year, seen in result { seen == seen_in(year, sightings, usual) }
  claim every year: Int {
    result.has(year) == is_listed(year, sightings, usual, watched)
  }

  var by_year = Map<Int, List<Sighting>>()
  for place in watched.places {
    if usual.has(slot_at(place)) { by_year[visit_year(place, usual)] = [] }
  }

  for at, sighting in sightings {
    invariant every year: Int {
      (by_year.get(year) else []) == seen_in(year, sightings[..at], usual)
    }

    by_year.get_or_insert(visit_year(sighting.place, usual), []).push(sighting)
  }

  by_year
}

fn visit(year: Int, own: Season?, usual: Run, watched: Watched) -> Visit {
  due = new_year(year) + usual.first
  Visit {
    year,
    from: due - lead(usual),
    season: own,
    timing: timing(own?.run, usual, due, watched),
  }
}

// Whether a year's own season opens this many days after the usual season's first day, and lies
// within that year.
spec fn is_wait(days: Int, own: Run?, usual: Run) -> Bool {
  own is some(run)
    and (usual.first + days).floor_mod(slots_per_year) == run.first
    and 0 <= lead(usual) + days <= slots_per_year - run.length
}

spec fn is_watched_wait(days: Int, own: Run?, usual: Run, due: Int, watched: Watched) -> Bool {
  is_wait(days, own, usual) and not watched.misses_opening(due, days)
}

// What each verdict means.
spec fn is_verdict(
  verdict: Timing,
  own: Run?,
  usual: Run,
  usual_wait: Int,
  due: Int,
  watched: Watched,
) -> Bool {
  if watched.misses_season(due, usual.length) { return verdict == :unsure }
  match verdict {
    :early(days) => days > 0 and is_watched_wait(usual_wait - days, own, usual, due, watched)
    :on_time => is_watched_wait(usual_wait, own, usual, due, watched)
    :late(days) => days > 0 and is_watched_wait(usual_wait + days, own, usual, due, watched)
    :unsure => any days in -slots_per_year..slots_per_year {
      is_wait(days, own, usual) and watched.misses_opening(due, days)
    }
    :all_year => own is not none and every days: Int { not is_wait(days, own, usual) }
    :not_seen => own is none
  }
}

// `due` is the place of the usual season's first day in this year, and the verdict is against that.
fn timing(own: Run?, usual: Run, due: Place, watched: Watched) -> Timing {
  claim is_verdict(result, own, usual, 0, due, watched)

  // A year that was watched every day, and for eight days before, is judged.
  spec from = due - lead(usual)
  claim if every place in from - 8..from + slots_per_year { watched.places.has(place) } {
    result != :unsure
  }

  if not watched.covers_season(due, usual.length) { return :unsure }
  run = own else return :not_seen
  opens_after = slot_at(run.first - usual.first + lead(usual))
  if opens_after + run.length > slots_per_year { return :all_year }
  wait = opens_after - lead(usual)
  if watched.covers_opening(due, wait) { Timing.of(wait) } else { :unsure }
}

// These two say what a birder could check in her journal, without knowing how a verdict is reached.
pub proof fn verdict_fits_the_counts(
  found: Visit,
  sightings: [Sighting],
  usual: Run,
  usual_wait: Int,
  share: Share,
  watched: Watched,
) {
  require is_visit(found, sightings, usual, usual_wait, share, watched)

  spec due = found.year * slots_per_year + usual.first
  spec usual_opening = due + usual_wait

  // If a bird is so many days early or late, then she counted it on just that day of that year.
  claim if found.timing.days_late() is some(days) {
    any it in sightings { it.count > 0 and it.place == usual_opening + days }
  }

  // It's never called over a week late, or missing, when nobody was there to see it.
  claim if found.timing is :late(days) and days > 7 {
    any place in usual_opening..usual_opening + days { watched.places.has(place) }
  }

  claim if found.timing == :not_seen {
    any place in due..due + usual.length { watched.places.has(place) }
  }

  // It's never "not seen" in a year when she counted it.
  claim if found.timing == :not_seen {
    every it in sightings { it.count == 0 or not is_in_year(it.place, found.year, usual) }
  }

  if found.season is some(own) and found.timing.days_late() is some(days) {
    seen = seen_in(found.year, sightings, usual)
    season_ends_are_sightings(own, seen, share)
    prove is_wait(usual_wait + days, own.run, usual)

    // A year has each slot once, so a sighting on the opening slot is on the opening day.
    prove every it in seen {
      slot_at(it.place) != own.run.first or it.place == usual_opening + days
    }
  }
}

// If she logged every date from `first` to `last`, then each year between them is judged, unless
// it begins in the first eight days.
pub proof fn daily_watching_is_enough(
  found: Visit,
  sightings: [Sighting],
  usual: Run,
  usual_wait: Int,
  share: Share,
  journal: Journal,
  first: Date,
  last: Date,
) {
  require is_visit(found, sightings, usual, usual_wait, share, Watched.of(journal))
  require every date: Date {
    journal.days.has(date) or not (place_of(first) <= place_of(date) <= place_of(last))
  }

  require place_of(first) <= found.from - 8 and found.from + slots_per_year - 1 <= place_of(last)
  claim found.timing != :unsure

  prove every place in place_of(first)..=place_of(last) { was_watched(place, journal) } by {
    only_leap_days_are_empty(place, first, last)
  }

  spec due = found.year * slots_per_year + usual.first
  prove not Watched.of(journal).misses_season(due, usual.length)
}

pub fn Timing.label(self) -> Text {
  match self {
    :early(days) => "{days.with_noun("day", "days")} early"
    :on_time => "on time"
    :late(days) => "{days.with_noun("day", "days")} late"
    :unsure => "too little watched"
    :all_year => "no clear arrival"
    :not_seen => "not seen"
  }
}

// Negative if the season was early, and none if that can't be told.
pub fn Timing.days_late(self) -> Int? {
  claim (result is not none) == (self is :early(_) | :on_time | :late(_))

  match self {
    :early(days) => -days
    :on_time => 0
    :late(days) => days
    :unsure | :all_year | :not_seen => none
  }
}

// The same opening, measured against a day that's `days` later.
fn Timing.against(self, days: Int) -> Timing { Timing.of((@days_late() else return self) - days) }

pub fn Timing.of(delay: Int) -> Timing {
  if delay < 0 { :early(-delay) } else if delay == 0 { :on_time } else { :late(delay) }
}

// Such as "2023", or "2023–24" for a winter bird.
pub fn Visit.name(self, usual: Run) -> Text {
  if usual.crosses_new_year() { "{@year}–{((@year + 1) % 100).zero_pad(2)}" } else { "{@year}" }
}
