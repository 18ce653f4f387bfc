// Turns what was typed in the form for one day into that day's counts.
import ./journal { Count, Counts }
import ./species_names { Spellings }

// A line is the journal's until she types over its count. She names a new species' line herself.
pub type Source = journal | typed_over | new_species

pub data Line { species: Text = "", count: Count? = none, source: Source }

pub fn Line.is_typed(self) -> Bool {
  match @source {
    :journal => false
    :typed_over => true
    :new_species => not @species.is_blank() or @count is not none
  }
}

pub data Mistake { message: Text }

// Brings the lines up to date with the journal's species, and with its counts for the form's day.
pub fn refreshed(lines: [Line], known: [Text], counts: Counts) -> List<Line> {
  // What she typed stays, and every other count is the journal's.
  claim every line in lines { line.source == :journal or result.has(line) }
  claim every line in result {
    if line.source == :journal { line.count == counts.get(line.species) } else { lines.has(line) }
  }

  // Saving would wipe the count of a species that had no line.
  claim every species in known { has_line_for(species, result) }

  var all = copy lines
  for species in known {
    if not has_line_for(species, all) { all.push(Line { species, source: :journal }) }
  }

  all.map(line => if line.source == :journal {
    Line { ..line, count: counts.get(line.species) }
  } else {
    line
  })
}

fn has_line_for(species: Str, lines: [Line]) -> Bool {
  lines.any(line => line.source != :new_species and line.species == species)
}

// A blank count is zero. A new species needs both a name and a count, or it would vanish unnoticed.
pub fn counts_of(lines: [Line]) -> Counts {
  known = lines.filter(line => line.source != :new_species).map(line => line.species)
  var counts = Counts(), spellings = Spellings(known)
  for line in lines {
    species = spellings.spell(line.species)
    count = line.count else 0
    if species.is_empty() and count > 0 {
      fail Mistake { message: "Give each new species a name." }
    }

    if line.source == :new_species and not species.is_empty() and count == 0 {
      fail Mistake { message: "Enter how many {species} you saw, or clear the name." }
    }

    if count == 0 { continue }
    if counts.has(species) {
      fail Mistake { message: "{species} has two counts. Keep one." }
    }

    counts[species] = count
  }

  counts
}
