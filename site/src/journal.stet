// A birder's journal, which keeps a day that she didn't watch apart from one when she saw nothing.
import json { Json }
import time { Date }
import ./calendar { Place, date_at, place_of }
import ./season { Sighting, total }
import ./species_names { alphabetical, is_among, key_of }

pub type Count = Int where 0 <= it <= 1_000_000, "Enter a whole number from 0 to 1,000,000."

// One day's counts, by species. A species that isn't listed has a count of zero.
pub type Counts = Map<Text, Count>

// Only the days that were watched are here. `removed` names the species that she keeps out.
// None of those has a count, since a name is only listed as its counts go, and then it gains none.
pub data Journal { days: Map<Date, Counts> = Map(), removed: List<Text> = [] }
pub Journal is Json

pub spec fn Journal.count(self, date: Date, species: Str) -> Int {
  @days.get(date)?.get(species) else 0
}

pub spec fn Journal.has_day_at(self, place: Place) -> Bool {
  date_at(place) is some(date) and @days.has(date)
}

pub fn Journal.places(self) -> List<Place> {
  claim every place: Place { result.has(place) == @has_day_at(place) }

  @days.keys().map(place_of)
}

// What the journal says about one species at one place on the spiral.
pub type Reading = no_such_day | unwatched | zero | seen(Count)

pub fn Journal.reading(self, place: Place, species: Str) -> Reading {
  claim (result == :no_such_day) == (date_at(place) is none)

  date = date_at(place) else return :no_such_day
  counts = @days.get(date) else return :unwatched
  count = counts.get(species) else 0
  if count == 0 { :zero } else { :seen(count) }
}

pub proof fn unwatched_is_not_zero(journal: Journal, date: Date, species: Str) {
  spec reading = journal.reading(place_of(date), species)
  claim reading != :no_such_day
  claim (reading == :unwatched) == not journal.days.has(date)
  claim if journal.days.get(date) is some(counts) {
    (reading == :zero) == ((counts.get(species) else 0) == 0)
  }

  claim if reading is :seen(count) { journal.days.get(date)?.get(species) == count }
}

// The day becomes one that wasn't watched.
pub fn Journal.forget(edit self, date: Date) {
  claim not @days.has(date)
  claim every other: Date { other == date or @days.get(other) == (old @days).get(other) }
  claim @removed == old @removed

  _ = @days.swap_remove(date)
}

// Takes in the form's day, which replaces all that the journal had for its date. A removed species
// that's counted there is allowed again.
pub fn Journal.log_day(edit self, date: Date, counts: Counts) {
  claim @days.get(date) == counts
  claim every other: Date { other == date or @days.get(other) == (old @days).get(other) }
  claim every name: Text {
    is_counted = any species, count in counts { count > 0 and key_of(species) == key_of(name) }
    @is_removed(name) == (old @is_removed(name) and not is_counted)
  }

  // A species that stays on the list gains no count.
  claim every day: Date, name: Text {
    not @is_removed(name) or @count(day, name) <= old @count(day, name)
  }

  @days[date] = counts
  counted = counts.filter((_, count) => count > 0).keys()
  @removed.retain(name => not is_among(name, counted))
}

pub fn Journal.is_removed(self, species: Str) -> Bool { is_among(species, @removed) }

// Takes away the species' counts, and remembers its name. Its days stay watched.
pub fn Journal.remove(edit self, species: Str) {
  claim every date: Date { @days.has(date) == (old @days).has(date) }
  claim every date: Date, name: Text {
    @count(date, name) == if key_of(name) == key_of(species) { 0 } else { old @count(date, name) }
  }

  claim every name: Text {
    @is_removed(name) == (old @is_removed(name) or key_of(name) == key_of(species))
  }

  spellings = @spellings_of(species)
  prove every date: Date, name: Text {
    @count(date, name) == 0 or spellings.has(name) == (key_of(name) == key_of(species))
  }

  for _, edit counts in @days { counts.retain((name, _) => not spellings.has(name)) }
  if not @is_removed(species) { @removed.push(species) }
}

pub fn Journal.allow(edit self, species: Str) {
  claim identical(@days, old @days)
  claim every name: Text {
    @is_removed(name) == (old @is_removed(name) and key_of(name) != key_of(species))
  }

  @removed.retain(name => key_of(name) != key_of(species))
}

// How many days would lose a count if the species were removed.
pub fn Journal.days_with(self, species: Str) -> Int {
  spellings = @spellings_of(species)
  @days.count((_, counts) => spellings.any(name => (counts.get(name) else 0) > 0))
}

// An older journal may have a species under several spellings, or have counts of one that's
// removed. Each species is left with one spelling, and any that has counts leaves the removed list.
pub fn Journal.join_spellings(edit self) {
  claim every date: Date { @days.has(date) == (old @days).has(date) }
  claim every name: Text {
    @is_removed(name) == (old @is_removed(name) and not is_among(name, old @species()))
  }

  // No bird is split or lost, and the spelling that's left has the birds of them all.
  claim every date: Date, name: Text, other_date: Date, other: Text {
    @count(date, name) == 0
      or @count(other_date, other) == 0
      or name == other
      or key_of(name) != key_of(other)
  }

  claim every date: Date, name: Text {
    if old @count(date, name) > 0 and key_of(name) returns key {
      any left: Text { @count(date, left) > 0 and key_of(left) == key }
    }
  }

  claim every date: Date, name: Text {
    @count(date, name) == 0
      or @count(date, name) == min(count_under(old self, date, name, old @species()), 1_000_000)
  }

  seen = @species()
  prove every date: Date, name: Text { @count(date, name) == 0 or seen.has(name) }
  var kept = Map<Text, Text>()
  for at, name in seen {
    invariant every key, first in kept { key_of(first) == key and seen[..at].has(first) }
    invariant every done in seen[..at] { kept.has(key_of(done)) }
    invariant every date: Date, other: Text {
      kept.has(key_of(other)) or count_under(old self, date, other, seen[..at]) == 0
    }

    invariant every date: Date, other: Text {
      @count(date, other)
        == if kept.get(key_of(other)) == other {
          min(count_under(old self, date, other, seen[..at]), 1_000_000)
        } else if seen[..at].has(other) {
          0
        } else {
          old @count(date, other)
        }
    }

    invariant every date: Date, done: Text {
      not seen[..at].has(done)
        or (kept.get(key_of(done)) is some(first) and @count(date, first) >= old @count(date, done))
    }

    prove not seen[..at].has(name)
    into = copy kept.get_or_insert(key_of(name), name)
    if into != name { @move_counts(name, into) }
  }

  prove every date: Date, name: Text { @count(date, name) == 0 or kept.get(key_of(name)) == name }
  @removed.retain(name => not is_among(name, seen))
  prove every date: Date, name: Text {
    old @count(date, name) == 0
      or (kept.get(key_of(name)) is some(left)
        and key_of(left) == key_of(name)
        and @count(date, left) > 0)
  }
}

// The day's count of a species, under all of these names that are spellings of it.
spec fn count_under(journal: Journal, date: Date, species: Str, names: [Text]) -> Int {
  names.sum(name => if key_of(name) == key_of(species) { journal.count(date, name) } else { 0 })
}

fn Journal.move_counts(edit self, from: Text, into: Text) {
  require from != into

  claim every date: Date { @days.has(date) == (old @days).has(date) }
  claim @removed == old @removed
  claim every date: Date, name: Text {
    @count(date, name)
      == if name == into {
        min(old @count(date, into) + old @count(date, from), 1_000_000)
      } else if name == from {
        0
      } else {
        old @count(date, name)
      }
  }

  for _, edit counts in @days { move_count(edit counts, from, into) }
}

fn move_count(edit counts: Counts, from: Text, into: Text) {
  require from != into

  claim every name: Text {
    (counts.get(name) else 0)
      == if name == into {
        min(((old counts).get(into) else 0) + ((old counts).get(from) else 0), 1_000_000)
      } else if name == from {
        0
      } else {
        (old counts).get(name) else 0
      }
  }

  moved = counts.swap_remove(from) else return
  counts[into] = min((counts.get(into) else 0) + moved, 1_000_000)
}

// An older journal may have more than one.
fn Journal.spellings_of(self, species: Str) -> List<Text> {
  @species().filter(name => key_of(name) == key_of(species))
}

// Each given count is there, a zero too, unless its species was removed. A species that isn't given
// under any spelling keeps the count that it had.
spec fn is_day_after_file(counts: Counts, had: Counts?, given: Counts, removed: [Text]) -> Bool {
  every species, count in given {
    (counts.get(species) else 0) == if is_among(species, removed) { 0 } else { count }
  }
    and every species: Text {
      counts.get(species) == had?.get(species)
        or any name, _ in given { key_of(name) == key_of(species) }
    }
}

// Takes in a file's counts, but for those of removed species. Its days become watched, and no count
// that it doesn't give changes.
pub fn Journal.apply_file(edit self, file: Journal) {
  claim every date, given in file.days {
    @days.get(date) is some(counts)
      and is_day_after_file(counts, (old @days).get(date), given, @removed)
  }

  claim every date: Date {
    file.days.has(date) or @days.get(date) == (old @days).get(date)
  }

  claim @removed == old @removed

  // Whatever the file has, a removed species gains no count under any spelling.
  claim every date: Date, name: Text {
    not @is_removed(name) or @count(date, name) <= old @count(date, name)
  }

  unwanted = Set.of(file.species().filter(name => @is_removed(name)))
  for date, given in file.days {
    invariant every other: Date {
      if file.days.get(other) is some(done) and not _rest.has(other) {
        @days.get(other) is some(counts)
          and is_day_after_file(counts, (old @days).get(other), done, @removed)
      } else {
        identical(@days.get(other), (old @days).get(other))
      }
    }

    invariant every other: Date, name: Text {
      not @is_removed(name) or @count(other, name) <= old @count(other, name)
    }

    @days[date] = day_after_file(@days.get(date), given, unwanted)
  }
}

// The removed species that the file has seen, as the list spells them.
pub fn Journal.left_out_of(self, file: Journal) -> List<Text> {
  seen = file.species()
  alphabetical(@removed.filter(name => is_among(name, seen)))
}

fn day_after_file(had: Counts?, given: Counts, unwanted: Set<Text>) -> Counts {
  claim every species, count in given {
    (result.get(species) else 0) == if unwanted.has(species) { 0 } else { count }
  }

  claim every species: Text {
    result.get(species) == had?.get(species)
      or any name, _ in given { key_of(name) == key_of(species) }
  }

  claim every species: Text {
    given.has(species) or (result.get(species) else 0) <= (had?.get(species) else 0)
  }

  // An older journal may have two spellings of a species, and its new count replaces both.
  keys = Set.of(given.keys().map(name => key_of(name)))
  var counts = (had else Counts()).filter((name, _) => not keys.has(key_of(name)))
  spec kept = counts
  for name, count in given {
    invariant every other: Text {
      is_written =
        not _rest.has(other) and (given.get(other) else 0) > 0 and not unwanted.has(other)
      counts.get(other) == if is_written { given.get(other) } else { kept.get(other) }
    }

    if count > 0 and not unwanted.has(name) { counts[name] = count }
  }

  counts
}

// How many counts were above zero in the earlier journal, and are different in this one.
pub fn Journal.counts_changed_since(self, earlier: Journal) -> Int {
  var changed = 0
  for date, had in earlier.days {
    changed += had.count((species, count) => count > 0 and @days.get(date)?.get(species) != count)
  }

  changed
}

// Every species that was seen at least once, in alphabetical order.
pub fn Journal.species(self) -> List<Text> {
  claim every name: Text {
    result.has(name) == any _, counts in @days { (counts.get(name) else 0) > 0 }
  }

  claim every at in 0..result.size { not result[..at].has(result[at]) }

  var names = Set<Text>()
  for _, counts in @days {
    invariant every name: Text {
      names.has(name)
        == any date, done in @days { not _rest.has(date) and (done.get(name) else 0) > 0 }
    }

    spec before = names
    for name, count in counts {
      invariant every other: Text {
        names.has(other)
          == (before.has(other) or (not _rest.has(other) and (counts.get(other) else 0) > 0))
      }

      if count > 0 { names.add(name) }
    }
  }

  names.keys().sorted()
}

spec fn sightings_in(days: [MapEntry<Date, Counts>], species: Str) -> [Sighting] {
  days.flat_map(day => sightings_on(day.key, day.value, species))
}

spec fn sightings_on(date: Date, counts: Counts, species: Str) -> [Sighting] {
  count = counts.get(species) else 0
  if count > 0 { [Sighting { place: place_of(date), count: u32(count) }] } else { [] }
}

pub fn Journal.sightings_of(self, species: Str) -> List<Sighting> {
  // Every bird is there, once, on the date when it was counted.
  claim total(result) == @days.values().sum(counts => counts.get(species) else 0)
  claim every date, counts in @days {
    count = counts.get(species) else 0
    count == 0 or result.has(Sighting { place: place_of(date), count: u32(count) })
  }

  // No bird is made up.
  claim every it in result {
    @reading(it.place, species) is :seen(count) and count == it.count
  }

  claim result == sightings_in(@days.entry_list(), species)

  var sightings = List<Sighting>()
  for date, counts in @days {
    count = counts.get(species) else 0
    if count > 0 {
      sightings.push(Sighting { place: place_of(date), count: u32(count) })
    }
  }

  sightings
}

// Every species' sightings, in one pass, since a journal can have hundreds of species.
pub fn Journal.sightings(self) -> Map<Text, List<Sighting>> {
  claim every name: Text { (result.get(name) else []) == @sightings_of(name) }
  claim every _, seen in result { total(seen) > 0 }

  var by_species = Map<Text, List<Sighting>>()
  for date, counts in @days {
    invariant every other: Text {
      (by_species.get(other) else [])
        == sightings_in(@days.entry_list()[..@days.size - _rest.size()], other)
    }

    invariant every _, seen in by_species { total(seen) > 0 }

    spec before = by_species
    for name, count in counts {
      invariant every other: Text {
        (by_species.get(other) else [])
          == (before.get(other) else [])
            + if _rest.has(other) { [] } else { sightings_on(date, counts, other) }
      }

      invariant every _, seen in by_species { total(seen) > 0 }

      if count > 0 {
        by_species.get_or_insert(name, [])
          .push(Sighting { place: place_of(date), count: u32(count) })
      }
    }
  }

  by_species
}
