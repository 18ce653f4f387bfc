// When one species usually comes and goes, judged by its past years, and whether to expect it.
import ./calendar { Place, Run, new_year, slot_at, slot_name, slots_per_year }
import ./median { is_median, median }
import ./openings { Timing, is_in_year, visit_year }
import ./stays { End, Seen, Stay, are_stays, stays_of }
import ./watched { Watched }

pub data Migration {
  // This divides and names its years.
  season: Run,
  // The one that holds today. Those before it are past.
  this_year: Int,
  stays: Map<Int, Stay>,
  // These are in days from the New Year's Day that a year is named for, and can be negative.
  usual_first: Int?,
  usual_last: Int?,
  // The past years that have any watched day.
  watched_years: Set<Int>,
}

spec fn is_usual(usual: Int?, days: [Int]) -> Bool {
  if usual is some(middle) {
    is_median(middle, days)
      and days.count(it => it < middle) * 2 <= days.size
      and days.count(it => it > middle) * 2 <= days.size
  } else {
    days.is_empty()
  }
}

pub spec fn is_migration(it: Migration, seen: Seen, watched: Watched, today: Int) -> Bool {
  is_in_year(today, it.this_year, it.season)
    and are_stays(it.stays, seen, it.season, watched)
    and is_usual(it.usual_first, sure_firsts(it.stays, it.this_year))
    and is_usual(it.usual_last, sure_lasts(it.stays, it.this_year))
    and are_watched_years(it.watched_years, it.this_year, it.season, watched)
}

pub fn Migration.of(seen: Seen, season: Run, watched: Watched, today: Place) -> Migration {
  claim result.season == season and is_migration(result, seen, watched, today)

  this_year = visit_year(today, season)
  stays = stays_of(seen, season, watched)
  Migration {
    season,
    this_year,
    usual_first: median(sure_firsts(stays, this_year)),
    usual_last: median(sure_lasts(stays, this_year)),
    stays,
    watched_years: watched_years(this_year, season, watched),
  }
}

fn sure_firsts(stays: Map<Int, Stay>, this_year: Int) -> List<Int> {
  claim result
    == stays.entry_list().filter_map(it => past_sure_day(it.value.first, it.key, this_year))

  stays.filter_map((year, stay) => past_sure_day(stay.first, year, this_year))
}

fn sure_lasts(stays: Map<Int, Stay>, this_year: Int) -> List<Int> {
  claim result
    == stays.entry_list().filter_map(it => past_sure_day(it.value.last, it.key, this_year))

  stays.filter_map((year, stay) => past_sure_day(stay.last, year, this_year))
}

fn past_sure_day(end: End, year: Int, this_year: Int) -> Int? {
  claim (result is not none) == (end.is_sure and year < this_year)
  claim if result is some(day) { year * slots_per_year + day == end.place }

  if end.is_sure and year < this_year { end.place - new_year(year) } else { none }
}

spec fn are_watched_years(years: Set<Int>, this_year: Int, season: Run, watched: Watched) -> Bool {
  every year: Int {
    years.has(year)
      == (year < this_year and any place in watched.places { is_in_year(place, year, season) })
  }
}

fn watched_years(this_year: Int, season: Run, watched: Watched) -> Set<Int> {
  claim are_watched_years(result, this_year, season, watched)

  // Most days are in the same year as the one before, which saves looking in the set.
  var years = Set<Int>(), previous = this_year
  for place in watched.places {
    invariant previous >= this_year or years.has(previous)

    year = visit_year(place, season)
    if year < this_year and year != previous { years.add(year) }
    previous = year
  }

  years
}

pub fn Migration.is_expected(self) -> Bool {
  spec years_seen = @stays.count((year, _) => year < @this_year)
  claim result == (@usual_first is not none and years_seen >= @watched_years.size - years_seen)

  @usual_first is not none
    and @stays.count((year, _) => year < @this_year) * 2 >= @watched_years.size
}

// The place of the usual first in this year.
pub fn Migration.due_in(self, year: Int) -> Place? {
  claim (result is none) == (@usual_first is none)
  claim if result is some(due) { @usual_first == due - year * slots_per_year }

  new_year(year) + (try @usual_first)
}

// Negative if the year's first was early. It's none unless that's sure, and there's a usual first.
pub fn Migration.days_late(self, year: Int) -> Int? {
  spec stay = @stays.get(year)
  claim (result is not none) == (stay is some(it) and it.first.is_sure and @usual_first is not none)
  claim if result is some(days) and stay is some(it) { @due_in(year) == it.first.place - days }

  first = (try @stays.get(year)).first
  if first.is_sure { first.place - (try @due_in(year)) } else { none }
}

// Such as "Apr 20, 5 days late", "Apr 20" or "by Apr 20".
pub fn first_name(first: End, days_late: Int?) -> Text {
  date = slot_name(slot_at(first.place))
  if days_late is some(days) { return "{date}, {Timing.of(days).label()}" }
  if first.is_sure { date } else { "by {date}" }
}

// Such as "Sep 25", "Sep 25 or later" or "Sep 25 so far".
pub fn last_name(last: End, is_past: Bool) -> Text {
  date = slot_name(slot_at(last.place))
  if not is_past { "{date} so far" } else if last.is_sure { date } else { "{date} or later" }
}
