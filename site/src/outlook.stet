// What to say of each species this year: who's due, who came, and who's always here.
import text_search
import ./calendar { Place, slot_at, slot_name, year_at }
import ./journal { Journal }
import ./migration { Migration, first_name, is_migration }
import ./openings { is_in_year }
import ./season { Season, Share, Sighting, is_season, season_of, total }
import ./stays { End, Seen, shows_absence }
import ./watched { Watched }

// Arrivals divides the years by the season that holds this share, whatever the slider says.
pub const arrivals_share: Share = 90

const longest_migrant_season = 270
const most_days_overdue = 30

pub type Status =
  | year_round
  | came(first: End, days_late: Int?)
  | last_seen(Place)
  | due(Place)
  | overdue(due: Place, days: Int)
  | was_due(Place)

// A year-round bird has no migration.
pub data Outlook { key name: Text, season: Season, migration: Migration?, status: Status }

pub fn Outlook.is_expected(self) -> Bool { @migration is some(it) and it.is_expected() }

spec fn is_outlook(it: Outlook, sightings: [Sighting], watched: Watched, today: Int) -> Bool {
  is_season(it.season, sightings, 90)
    and (it.migration is none) == (it.season.run.length > 270)
    and if it.migration is some(found) {
      found.season == it.season.run
        and is_migration(found, Seen.of(sightings), watched, today)
        and is_status(it.status, found, Seen.of(sightings), watched, today)
    } else {
      it.status == :year_round
    }
}

// Every species in the journal, in the order of "This year".
pub fn outlooks_of(journal: Journal, today: Place) -> List<Outlook> {
  claim every name: Text {
    (total(journal.sightings_of(name)) > 0) == any it in result { it.name == name }
  }

  claim every it in result {
    is_outlook(it, journal.sightings_of(it.name), Watched.of(journal), today)
  }

  claim is_permutation(result.map(it => it.name), journal.sightings().keys())
  claim is_in_order(result)

  watched = Watched.of(journal)
  by_species = journal.sightings()
  found = by_species.filter_map((name, seen) => outlook(name, seen, watched, today))
  prove found.map(it => it.name) == by_species.keys()
  in_order(found)
}

fn in_order(take outlooks: List<Outlook>) -> List<Outlook> {
  claim is_permutation(result, old outlooks) and is_in_order(result)

  outlooks.sort_by(it => (text_search.fold(it.name), it.name[..]))
  outlooks.sort_by(it => it.status.rank())
  outlooks
}

spec fn is_in_order(outlooks: [Outlook]) -> Bool {
  every at in 1..outlooks.size { may_precede(outlooks[at - 1].status, outlooks[at].status) }
}

spec fn may_precede(above: Status, below: Status) -> Bool {
  match below {
    :overdue(later, _) | :due(later) => above is :overdue(due, _) | :due(due) and due <= later
    :came(earlier, _) => match above {
      :came(first, _) => first.place >= earlier.place
      else => above is :overdue(_, _) | :due(_)
    }
    else => true
  }
}

fn Status.rank(self) -> (Int, Int) {
  match self {
    :overdue(due, _) | :due(due) => (0, due)
    :came(first, _) => (1, -first.place)
    else => (2, 0)
  }
}

// The order in which birds get the wheel's places: the expected first, each kind by most counted.
pub fn wheel_order(outlooks: [Outlook]) -> List<Outlook> {
  claim is_permutation(result, outlooks)
  claim every later in 0..result.size {
    every earlier in 0..later {
      (a, b) = (result[earlier], result[later])
      if a.is_expected() == b.is_expected() {
        a.season.total >= b.season.total
      } else {
        a.is_expected()
      }
    }
  }

  outlooks.sorted_by(it => (not it.is_expected(), -it.season.total, it.name[..]))
}

fn outlook(name: Str, sightings: [Sighting], watched: Watched, today: Place) -> Outlook? {
  claim (result is none) == (total(sightings) == 0)
  claim if result is some(it) {
    it.name == name and is_outlook(it, sightings, watched, today)
  }

  usual = try season_of(sightings, arrivals_share)
  if usual.run.length > longest_migrant_season {
    return Outlook { name, season: usual, migration: none, status: :year_round }
  }

  seen = Seen.of(sightings)
  found = Migration.of(seen, usual.run, watched, today)
  Outlook { name, season: usual, status: status_of(found, seen, watched, today), migration: found }
}

// What each status means. No two of them fit the same bird.
spec fn is_status(status: Status, it: Migration, seen: Seen, watched: Watched, today: Int) -> Bool {
  stay = it.stays.get(it.this_year)
  awaited = if stay is none and it.is_expected() { it.due_in(it.this_year) } else { none }
  would_be_sure = shows_absence(today - 21, seen, watched)
  match status {
    :year_round => false
    :came(first, days) => stay?.first == first and days == it.days_late(it.this_year)
    :last_seen(last) => stay is none
      and not it.is_expected()
      and seen.places.has(last)
      and every place in seen.places { place <= last }
    :due(due) => awaited == due and today <= due
    :overdue(due, days) =>
      awaited == due and days == today - due and 1 <= days <= 30 and would_be_sure
    :was_due(due) => awaited == due and due < today and (today - due > 30 or not would_be_sure)
  }
}

fn status_of(it: Migration, seen: Seen, watched: Watched, today: Place) -> Status {
  claim is_status(result, it, seen, watched, today)

  if it.stays.get(it.this_year) is some(stay) {
    return :came(stay.first, it.days_late(it.this_year))
  }

  if not it.is_expected() {
    return :last_seen(seen.places.keys().max() else panic("a bird with a season was seen"))
  }

  due = it.due_in(it.this_year) else panic("an expected bird has a usual first")
  if today <= due { return :due(due) }
  is_overdue = today - due <= most_days_overdue and seen.first_at(today, watched).is_sure
  if is_overdue { :overdue(due, today - due) } else { :was_due(due) }
}

pub fn Status.label(self) -> Text {
  match self {
    :year_round => "Here all year"
    :came(first, days_late) => "Came {first_name(first, days_late)}"
    :last_seen(place) => "Last seen {slot_name(slot_at(place))}, {year_at(place)}"
    :due(place) => "Due {slot_name(slot_at(place))}"
    :overdue(_, days) => "{days.with_noun("day", "days")} overdue"
    :was_due(place) => "Was due {slot_name(slot_at(place))}"
  }
}

// These two say what a birder could check in her journal, without knowing how it's worked out.
pub proof fn ends_fit_the_counts(it: Outlook, journal: Journal, today: Place, year: Int) {
  require is_outlook(it, journal.sightings_of(it.name), Watched.of(journal), today)

  spec stay = it.migration?.stays.get(year)

  // She counted the bird on each first and each last.
  claim if stay is some(found) {
    journal.reading(found.first.place, it.name) is :seen(_)
      and journal.reading(found.last.place, it.name) is :seen(_)
  }

  // She never counted it outside them.
  claim every place: Place {
    if it.migration is not none
        and is_in_year(place, year, it.season.run)
        and journal.reading(place, it.name) is :seen(_) {
      stay is some(found) and found.first.place <= place <= found.last.place
    }
  }

  seen_is_counted(journal, it.name)
}

// A bird is never over a week late or overdue unless she logged a day without it, on or after its
// due day, and before any came that year.
pub proof fn lateness_was_watched(it: Outlook, journal: Journal, today: Place, year: Int) {
  require is_outlook(it, journal.sightings_of(it.name), Watched.of(journal), today)

  claim if it.migration is some(found)
      and found.stays.get(year) is some(stay)
      and found.days_late(year) is some(days)
      and days > 7 {
    waited_in_vain(stay.first.place - days, stay.first.place, year, it, journal)
  }

  claim if it.status is :overdue(due, days)
      and days > 7
      and is_in_year(today, year, it.season.run) {
    waited_in_vain(due, today, year, it, journal)
  }

  ends_fit_the_counts(it, journal, today, year)
  if it.status is :overdue(_, _) { zero_comes_before(today, journal, it.name) }
  if it.migration?.stays.get(year) is some(stay) and stay.first.is_sure {
    zero_comes_before(stay.first.place, journal, it.name)
  }
}

spec fn waited_in_vain(due: Int, until: Int, year: Int, it: Outlook, journal: Journal) -> Bool {
  any place: Place {
    due <= place < until and journal.reading(place, it.name) == :zero
  }
    and every place: Place {
      place >= until
        or not is_in_year(place, year, it.season.run)
        or journal.reading(place, it.name) is not :seen(_)
    }
}

proof fn seen_is_counted(journal: Journal, name: Str) {
  claim every place: Place {
    Seen.of(journal.sightings_of(name)).places.has(place)
      == (journal.reading(place, name) is :seen(_))
  }
}

// One of the eight days before a sure first was watched. If that's an empty February 29, then so
// were the real days beside it.
proof fn zero_comes_before(first: Place, journal: Journal, name: Str) {
  require shows_absence(first - 21, Seen.of(journal.sightings_of(name)), Watched.of(journal))
  claim any place: Place {
    first - 8 <= place < first and journal.reading(place, name) == :zero
  }

  seen_is_counted(journal, name)
  prove not Watched.of(journal).is_break(first - 8, first)
  prove any place: Place { first - 8 <= place < first and journal.has_day_at(place) }
}
