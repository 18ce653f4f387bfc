// Turns what was typed in the form for one day into that day's counts.
import ./journal { Count, Counts, Spellings }

pub data Line { species: Text = "", count: Count? = none, is_new: Bool = false }

pub data Mistake { message: Text }

pub fn lines_for(known: [Text], counts: Counts) -> List<Line> {
  known.map(species => Line { species, count: counts.get(species) })
}

// A blank count is zero. A new species needs both a name and a count, or it would vanish unnoticed.
pub fn counts_of(lines: [Line]) -> Counts {
  var counts = Counts(), spellings = Spellings([])
  for line in lines {
    species = spellings.spell(line.species)
    count = line.count else 0
    if species.is_empty() and count > 0 {
      fail Mistake { message: "Give each new species a name." }
    }

    if line.is_new and not species.is_empty() and count == 0 {
      fail Mistake { message: "Enter how many {species} you saw, or clear the name." }
    }

    if count == 0 { continue }
    if counts.has(species) {
      fail Mistake { message: "{species} has two counts. Keep one." }
    }

    counts[species] = count
  }

  counts
}
