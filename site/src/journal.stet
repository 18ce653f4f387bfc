// A birder's journal, which keeps a day that she didn't watch apart from one when she saw nothing.
import json { Json }
import time { Date }
import ./calendar { Place, date_at, place_of }
import ./season { Sighting, total }
import ./species_names { alphabetical, is_among, key_of }

part journal/files, journal/joining, journal/removals, journal/sightings

pub type Count = Int where 0 <= it <= 1_000_000, "Enter a whole number from 0 to 1,000,000."

// One day's counts, by species. A species that isn't listed has a count of zero.
pub type Counts = Map<Text, Count>

// Only the days that were watched are here. `removed` names the species that she keeps out.
// Once the journal is joined, none of those has a count, since a name is only listed as its counts
// go, and then it gains none.
pub data Journal { days: Map<Date, Counts> = Map(), removed: List<Text> = [] }
pub Journal is Json

pub spec fn Journal.count(self, date: Date, species: Str) -> Int {
  @days.get(date)?.get(species) else 0
}

pub spec fn Journal.has_day_at(self, place: Place) -> Bool {
  date_at(place) is some(date) and @days.has(date)
}

pub fn Journal.places(self) -> List<Place> {
  claim every place: Place { result.has(place) == @has_day_at(place) }

  @days.keys().map(place_of)
}

// What the journal says about one species at one place on the spiral.
pub type Reading = no_such_day | unwatched | zero | seen(Count)

pub fn Journal.reading(self, place: Place, species: Str) -> Reading {
  claim (result == :no_such_day) == (date_at(place) is none)

  date = date_at(place) else return :no_such_day
  counts = @days.get(date) else return :unwatched
  count = counts.get(species) else 0
  if count == 0 { :zero } else { :seen(count) }
}

pub proof fn unwatched_is_not_zero(journal: Journal, date: Date, species: Str) {
  spec reading = journal.reading(place_of(date), species)
  claim reading != :no_such_day
  claim (reading == :unwatched) == not journal.days.has(date)
  claim if journal.days.get(date) is some(counts) {
    (reading == :zero) == ((counts.get(species) else 0) == 0)
  }

  claim if reading is :seen(count) { journal.days.get(date)?.get(species) == count }
}

// The day becomes one that wasn't watched.
pub fn Journal.forget(edit self, date: Date) {
  claim not @days.has(date)
  claim every other: Date { other == date or @days.get(other) == (old @days).get(other) }
  claim @removed == old @removed

  _ = @days.swap_remove(date)
}

// Takes in the form's day, which replaces all that the journal had for its date. A removed species
// that's counted there is allowed again.
pub fn Journal.log_day(edit self, date: Date, counts: Counts) {
  claim @days.get(date) == counts
  claim every other: Date { other == date or @days.get(other) == (old @days).get(other) }
  claim every name: Text {
    is_counted = any species, count in counts { count > 0 and key_of(species) == key_of(name) }
    @is_removed(name) == (old @is_removed(name) and not is_counted)
  }

  // A species that stays on the list gains no count.
  claim every day: Date, name: Text {
    not @is_removed(name) or @count(day, name) <= old @count(day, name)
  }

  @days[date] = counts
  counted = counts.filter((_, count) => count > 0).keys()
  @removed.retain(name => not is_among(name, counted))
}
