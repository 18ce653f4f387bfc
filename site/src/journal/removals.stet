// The species that she keeps out of her journal.
part of journal

pub fn Journal.is_removed(self, species: Str) -> Bool { is_among(species, @removed) }

// Takes away the species' counts, and remembers its name. Its days stay watched.
pub fn Journal.remove(edit self, species: Str) {
  claim every date: Date { @days.has(date) == (old @days).has(date) }
  claim every date: Date, name: Text {
    @count(date, name) == if key_of(name) == key_of(species) { 0 } else { old @count(date, name) }
  }

  claim every name: Text {
    @is_removed(name) == (old @is_removed(name) or key_of(name) == key_of(species))
  }

  spellings = @spellings_of(species)
  prove every date: Date, name: Text {
    @count(date, name) == 0 or spellings.has(name) == (key_of(name) == key_of(species))
  }

  for _, edit counts in @days { counts.retain((name, _) => not spellings.has(name)) }
  if not @is_removed(species) { @removed.push(species) }
}

pub fn Journal.allow(edit self, species: Str) {
  claim identical(@days, old @days)
  claim every name: Text {
    @is_removed(name) == (old @is_removed(name) and key_of(name) != key_of(species))
  }

  @removed.retain(name => key_of(name) != key_of(species))
}

// How many days would lose a count if the species were removed.
pub fn Journal.days_with(self, species: Str) -> Int {
  spellings = @spellings_of(species)
  @days.count((_, counts) => spellings.any(name => (counts.get(name) else 0) > 0))
}

// How the journal spells this species, whichever way `species` does.
fn Journal.spellings_of(self, species: Str) -> List<Text> {
  @species().filter(name => key_of(name) == key_of(species))
}
