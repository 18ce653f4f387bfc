// Lays a file over the journal, once spreadsheet.stet has read it.
part of journal

// Each given count is there, a zero too, unless its species was removed. A species that isn't given
// under any spelling keeps the count that it had.
spec fn is_day_after_file(counts: Counts, had: Counts?, given: Counts, removed: [Text]) -> Bool {
  every species, count in given {
    (counts.get(species) else 0) == if is_among(species, removed) { 0 } else { count }
  }
    and every species: Text {
      counts.get(species) == had?.get(species)
        or any name, _ in given { key_of(name) == key_of(species) }
    }
}

// Takes in a file's counts, but for those of removed species. Its days become watched, and no count
// that it doesn't give changes.
pub fn Journal.apply_file(edit self, file: Journal) {
  claim every date, given in file.days {
    @days.get(date) is some(counts)
      and is_day_after_file(counts, (old @days).get(date), given, @removed)
  }

  claim every date: Date {
    file.days.has(date) or @days.get(date) == (old @days).get(date)
  }

  claim @removed == old @removed

  // Whatever the file has, a removed species gains no count under any spelling.
  claim every date: Date, name: Text {
    not @is_removed(name) or @count(date, name) <= old @count(date, name)
  }

  unwanted = Set.of(file.species().filter(name => @is_removed(name)))
  for date, given in file.days {
    invariant every other: Date {
      if file.days.get(other) is some(done) and not _rest.has(other) {
        @days.get(other) is some(counts)
          and is_day_after_file(counts, (old @days).get(other), done, @removed)
      } else {
        identical(@days.get(other), (old @days).get(other))
      }
    }

    invariant every other: Date, name: Text {
      not @is_removed(name) or @count(other, name) <= old @count(other, name)
    }

    @days[date] = day_after_file(@days.get(date), given, unwanted)
  }
}

fn day_after_file(had: Counts?, given: Counts, unwanted: Set<Text>) -> Counts {
  claim every species, count in given {
    (result.get(species) else 0) == if unwanted.has(species) { 0 } else { count }
  }

  claim every species: Text {
    result.get(species) == had?.get(species)
      or any name, _ in given { key_of(name) == key_of(species) }
  }

  claim every species: Text {
    given.has(species) or (result.get(species) else 0) <= (had?.get(species) else 0)
  }

  // A given count replaces its species' old one, however that was spelled.
  keys = Set.of(given.keys().map(name => key_of(name)))
  var counts = (had else Counts()).filter((name, _) => not keys.has(key_of(name)))
  spec kept = counts
  for name, count in given {
    invariant every other: Text {
      is_written =
        not _rest.has(other) and (given.get(other) else 0) > 0 and not unwanted.has(other)
      counts.get(other) == if is_written { given.get(other) } else { kept.get(other) }
    }

    if count > 0 and not unwanted.has(name) { counts[name] = count }
  }

  counts
}

// How many counts were above zero in the earlier journal, and are different in this one.
pub fn Journal.counts_changed_since(self, earlier: Journal) -> Int {
  var changed = 0
  for date, had in earlier.days {
    changed += had.count((species, count) => count > 0 and @days.get(date)?.get(species) != count)
  }

  changed
}

// The removed species that the file has seen, as the list spells them.
pub fn Journal.left_out_of(self, file: Journal) -> List<Text> {
  seen = file.species()
  alphabetical(@removed.filter(name => is_among(name, seen)))
}
