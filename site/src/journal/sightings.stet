// The species that a journal has, and the sightings of each.
part of journal

// Every species that was seen at least once, in alphabetical order.
pub fn Journal.species(self) -> List<Text> {
  claim every name: Text {
    result.has(name) == any _, counts in @days { (counts.get(name) else 0) > 0 }
  }

  claim every at in 0..result.size { not result[..at].has(result[at]) }

  var names = Set<Text>()
  for _, counts in @days {
    invariant every name: Text {
      names.has(name)
        == any date, done in @days { not _rest.has(date) and (done.get(name) else 0) > 0 }
    }

    spec before = names
    for name, count in counts {
      invariant every other: Text {
        names.has(other)
          == (before.has(other) or (not _rest.has(other) and (counts.get(other) else 0) > 0))
      }

      if count > 0 { names.add(name) }
    }
  }

  names.keys().sorted()
}

spec fn sightings_in(days: [MapEntry<Date, Counts>], species: Str) -> [Sighting] {
  days.flat_map(day => sightings_on(day.key, day.value, species))
}

spec fn sightings_on(date: Date, counts: Counts, species: Str) -> [Sighting] {
  count = counts.get(species) else 0
  if count > 0 { [Sighting { place: place_of(date), count: u32(count) }] } else { [] }
}

pub fn Journal.sightings_of(self, species: Str) -> List<Sighting> {
  // Every bird is there, once, on the date when it was counted.
  claim total(result) == @days.values().sum(counts => counts.get(species) else 0)
  claim every date, counts in @days {
    count = counts.get(species) else 0
    count == 0 or result.has(Sighting { place: place_of(date), count: u32(count) })
  }

  // No bird is made up.
  claim every it in result {
    @reading(it.place, species) is :seen(count) and count == it.count
  }

  claim result == sightings_in(@days.entry_list(), species)

  var sightings = List<Sighting>()
  for date, counts in @days {
    count = counts.get(species) else 0
    if count > 0 {
      sightings.push(Sighting { place: place_of(date), count: u32(count) })
    }
  }

  sightings
}

// Every species' sightings, in one pass, since a journal can have hundreds of species.
pub fn Journal.sightings(self) -> Map<Text, List<Sighting>> {
  claim every name: Text { (result.get(name) else []) == @sightings_of(name) }
  claim every _, seen in result { total(seen) > 0 }

  var by_species = Map<Text, List<Sighting>>()
  for date, counts in @days {
    invariant every other: Text {
      (by_species.get(other) else [])
        == sightings_in(@days.entry_list()[..@days.size - _rest.size()], other)
    }

    invariant every _, seen in by_species { total(seen) > 0 }

    spec before = by_species
    for name, count in counts {
      invariant every other: Text {
        (by_species.get(other) else [])
          == (before.get(other) else [])
            + if _rest.has(other) { [] } else { sightings_on(date, counts, other) }
      }

      invariant every _, seen in by_species { total(seen) > 0 }

      if count > 0 {
        by_species.get_or_insert(name, [])
          .push(Sighting { place: place_of(date), count: u32(count) })
      }
    }
  }

  by_species
}
