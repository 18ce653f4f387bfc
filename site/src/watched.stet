// Which days were watched, and how long the breaks were. Both Rings and Arrivals judge by these.
import ./calendar { Length, Place, is_empty_leap_day }
import ./journal { Journal }

// The places of the days that were watched.
pub data Watched { places: Set<Place> }

// Nobody can watch on February 29 of a common year, so by itself that's no break in the watching.
pub spec fn was_watched(place: Place, journal: Journal) -> Bool {
  journal.has_day_at(place)
    or (is_empty_leap_day(place)
      and journal.has_day_at(place - 1)
      and journal.has_day_at(place + 1))
}

pub fn Watched.of(journal: Journal) -> Watched {
  claim every place: Place { result.places.has(place) == was_watched(place, journal) }

  logged = Set.of(journal.places())
  var places = copy logged
  for place in logged {
    invariant every other: Place {
      places.has(other)
        == (logged.has(other) or (was_watched(other, journal) and not _rest.has(other - 1)))
    }

    if is_empty_leap_day(place + 1) and logged.has(place + 2) { places.add(place + 1) }
  }

  Watched { places }
}

pub spec fn Watched.is_break(self, start: Int, end: Int) -> Bool {
  every place in start..end { not @places.has(place) }
}

// Whether a single break in the watching took up more than `most` of these days.
pub spec fn Watched.breaks_for_over(self, most: Int, from: Int, days: Int) -> Bool {
  any last in from..from + days {
    any first in from..=last { last + 1 - first > most and @is_break(first, last + 1) }
  }
}

// One break took over half of the season, or fewer than one in ten of its days were watched.
pub spec fn Watched.misses_season(self, due: Int, days: Int) -> Bool {
  @breaks_for_over(days / 2, due, days)
    or range_list(due, due + days).count(place => @places.has(place)) * 10 < days
}

// One break took over half of the wait and over seven days of it, or else none of the eight days
// before the opening was watched. The wait is negative if the bird came before it was due.
pub spec fn Watched.misses_opening(self, due: Int, wait: Int) -> Bool {
  @breaks_for_over(max(wait / 2, 7), due, wait) or @is_break(due + wait - 8, due + wait)
}

pub fn Watched.has_break_over(self, most: Size, from: Place, days: Int) -> Bool {
  claim result == @breaks_for_over(most, from, days)
  claim result or days <= most or any place in from..from + days { @places.has(place) }

  var missed = 0
  for place in from..from + days {
    // `missed` is the length of the break that reaches up to this place.
    invariant missed <= most
    invariant 0 <= missed <= place - from and @is_break(place - missed, place)
    invariant missed == place - from or @places.has(place - missed - 1)

    missed = if @places.has(place) { 0 } else { missed + 1 }
    prove @is_break(place + 1 - missed, place + 1)
    if missed > most { return true }
  }

  false
}

pub fn Watched.covers_season(self, due: Place, days: Length) -> Bool {
  claim result == not @misses_season(due, days)

  var count = 0
  for place in due..due + days {
    if @places.has(place) { count += 1 }
  }

  count * 10 >= days and not @has_break_over(days / 2, due, days)
}

// A break of this many days before an opening is let pass, so that a weekend watcher gets verdicts.
pub const week = 7

pub fn Watched.covers_opening(self, due: Place, wait: Int) -> Bool {
  claim result == not @misses_opening(due, wait)

  not @has_break_over(max(wait / 2, week), due, wait)
    and not @has_break_over(week, due + wait - week - 1, week + 1)
}
