// Gives each species one spelling. What's saved may have several, such as those from before two
// kinds of apostrophe counted as one.
//
// The page relies on this alone to mend that. The notebook joins the saved journal whenever it
// reads it, and again before each change, so no view and no change meets two spellings.
//
// Removals and files match names by their keys, so that it doesn't matter how the name that they're
// given is spelled. That makes them right for a journal that isn't joined too, and so their claims
// hold for every journal, though the page only gives them joined ones.
part of journal

// Each species is left with one spelling. If one spelling was removed while another has counts, the
// counts stay, and the name leaves the removed list.
pub fn Journal.join_spellings(edit self) {
  claim every date: Date { @days.has(date) == (old @days).has(date) }
  claim every name: Text {
    @is_removed(name) == (old @is_removed(name) and not is_among(name, old @species()))
  }

  // No bird is split or lost, and the spelling that's left has the birds of them all.
  claim every date: Date, name: Text, other_date: Date, other: Text {
    @count(date, name) == 0
      or @count(other_date, other) == 0
      or name == other
      or key_of(name) != key_of(other)
  }

  claim every date: Date, name: Text {
    if old @count(date, name) > 0 and key_of(name) returns key {
      any left: Text { @count(date, left) > 0 and key_of(left) == key }
    }
  }

  claim every date: Date, name: Text {
    @count(date, name) == 0
      or @count(date, name) == min(count_under(old self, date, name, old @species()), 1_000_000)
  }

  seen = @species()
  prove every date: Date, name: Text { @count(date, name) == 0 or seen.has(name) }
  var kept = Map<Text, Text>()
  for at, name in seen {
    invariant every key, first in kept { key_of(first) == key and seen[..at].has(first) }
    invariant every done in seen[..at] { kept.has(key_of(done)) }
    invariant every date: Date, other: Text {
      kept.has(key_of(other)) or count_under(old self, date, other, seen[..at]) == 0
    }

    invariant every date: Date, other: Text {
      @count(date, other)
        == if kept.get(key_of(other)) == other {
          min(count_under(old self, date, other, seen[..at]), 1_000_000)
        } else if seen[..at].has(other) {
          0
        } else {
          old @count(date, other)
        }
    }

    invariant every date: Date, done: Text {
      not seen[..at].has(done)
        or (kept.get(key_of(done)) is some(first) and @count(date, first) >= old @count(date, done))
    }

    prove not seen[..at].has(name)
    into = copy kept.get_or_insert(key_of(name), name)
    if into != name { @move_counts(name, into) }
  }

  prove every date: Date, name: Text { @count(date, name) == 0 or kept.get(key_of(name)) == name }
  @removed.retain(name => not is_among(name, seen))
  prove every date: Date, name: Text {
    old @count(date, name) == 0
      or (kept.get(key_of(name)) is some(left)
        and key_of(left) == key_of(name)
        and @count(date, left) > 0)
  }
}

// The day's count of a species, under all of these names that are spellings of it.
spec fn count_under(journal: Journal, date: Date, species: Str, names: [Text]) -> Int {
  names.sum(name => if key_of(name) == key_of(species) { journal.count(date, name) } else { 0 })
}

fn Journal.move_counts(edit self, from: Text, into: Text) {
  require from != into

  claim every date: Date { @days.has(date) == (old @days).has(date) }
  claim @removed == old @removed
  claim every date: Date, name: Text {
    @count(date, name)
      == if name == into {
        min(old @count(date, into) + old @count(date, from), 1_000_000)
      } else if name == from {
        0
      } else {
        old @count(date, name)
      }
  }

  for _, edit counts in @days { move_count(edit counts, from, into) }
}

fn move_count(edit counts: Counts, from: Text, into: Text) {
  require from != into

  claim every name: Text {
    (counts.get(name) else 0)
      == if name == into {
        min(((old counts).get(into) else 0) + ((old counts).get(from) else 0), 1_000_000)
      } else if name == from {
        0
      } else {
        (old counts).get(name) else 0
      }
  }

  moved = counts.swap_remove(from) else return
  counts[into] = min((counts.get(into) else 0) + moved, 1_000_000)
}
