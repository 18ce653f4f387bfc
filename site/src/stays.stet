// Finds each year's first and last bird of a species, and whether she can be sure of them.
import ./calendar { Place, Run }
import ./openings { is_in_year, visit_year }
import ./season { Sighting }
import ./watched { Watched, week }

// A first or a last.
pub data End { place: Place, is_sure: Bool }

pub data Stay { first: End, last: End }

// One species' sightings, without their counts.
pub data Seen { places: Set<Place> }

pub fn Seen.of(sightings: [Sighting]) -> Seen {
  claim every place: Place {
    result.places.has(place) == any it in sightings { it.place == place }
  }

  Seen { places: Set.of(sightings.map(it => it.place)) }
}

// The 21 days that begin here hold no sighting, and no eight unwatched days in a row.
pub spec fn shows_absence(from: Int, seen: Seen, watched: Watched) -> Bool {
  not watched.breaks_for_over(7, from, 21)
    and every place in from..from + 21 { not seen.places.has(place) }
}

const quiet_days = 21

fn Seen.is_absent_from(self, from: Place, watched: Watched) -> Bool {
  claim result == shows_absence(from, self, watched)

  for place in from..from + quiet_days {
    if @places.has(place) { return false }
  }

  not watched.has_break_over(week, from, quiet_days)
}

pub fn Seen.first_at(self, place: Place, watched: Watched) -> End {
  End { place, is_sure: @is_absent_from(place - quiet_days, watched) }
}

fn Seen.last_at(self, place: Place, watched: Watched) -> End {
  End { place, is_sure: @is_absent_from(place + 1, watched) }
}

// Both ends are sightings of that year, and each is sure if the days beyond it show the bird away.
spec fn is_stay(stay: Stay, year: Int, seen: Seen, season: Run, watched: Watched) -> Bool {
  seen.places.has(stay.first.place)
    and seen.places.has(stay.last.place)
    and is_in_year(stay.first.place, year, season)
    and is_in_year(stay.last.place, year, season)
    and stay.first.is_sure == shows_absence(stay.first.place - 21, seen, watched)
    and stay.last.is_sure == shows_absence(stay.last.place + 1, seen, watched)
}

// Every sighting lies within the stay of its year.
pub spec fn are_stays(stays: Map<Int, Stay>, seen: Seen, season: Run, watched: Watched) -> Bool {
  every year, stay in stays { is_stay(stay, year, seen, season, watched) }
    and every place in seen.places {
      stays.get(visit_year(place, season)) is some(stay)
        and stay.first.place <= place <= stay.last.place
    }
}

// The stay of each year in which the bird was seen. `season` divides the years, as it does in
// Rings.
pub fn stays_of(seen: Seen, season: Run, watched: Watched) -> Map<Int, Stay> {
  claim are_stays(result, seen, season, watched)

  spans = spans_of(seen, season)
  var stays = Map<Int, Stay>()
  for year, span in spans {
    invariant every other, stay in stays { is_stay(stay, other, seen, season, watched) }
    invariant every other, done in spans {
      _rest.has(other)
        or (stays.get(other) is some(stay)
          and stay.first.place == done.first
          and stay.last.place == done.last)
    }

    stays[year] = Stay {
      first: seen.first_at(span.first, watched),
      last: seen.last_at(span.last, watched),
    }
  }

  stays
}

data Span { first: Place, last: Place }

spec fn Span.is_seen_in(self, year: Int, seen: Seen, season: Run) -> Bool {
  seen.places.has(@first)
    and seen.places.has(@last)
    and is_in_year(@first, year, season)
    and is_in_year(@last, year, season)
}

spec fn is_spanned(place: Place, spans: Map<Int, Span>, season: Run) -> Bool {
  spans.get(visit_year(place, season)) is some(span) and span.first <= place <= span.last
}

fn spans_of(seen: Seen, season: Run) -> Map<Int, Span> {
  claim every year, span in result { span.is_seen_in(year, seen, season) }
  claim every place in seen.places { is_spanned(place, result, season) }

  var spans = Map<Int, Span>()
  for place in seen.places {
    year = visit_year(place, season)
    span = spans.get(year) else Span { first: place, last: place }
    spans[year] = Span { first: min(span.first, place), last: max(span.last, place) }
  }

  spans
}
