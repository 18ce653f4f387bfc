// All that the wheel shows, worked out once so that each frame only has to paint it.
import ./calendar { Place }
import ./flock { Bird }
import ./journal { Journal, Reading }
import ./spiral { Spiral }
import ./tilt { Sectors }

// One species, with its reading for each place on the spiral.
pub data Strand { bird: Bird, days: List<Day> }
pub data Day { key place: Place, reading: Reading }

pub data Chart { spiral: Spiral, strands: List<Strand>, sectors: Sectors? }

pub fn chart_of(journal: Journal, birds: [Bird], spiral: Spiral) -> Chart {
  (from, to) = (spiral.start(), spiral.end())
  strands = birds.map(bird => Strand { bird, days: days_between(from, to, journal, bird.name) })
  Chart { spiral, strands, sectors: Sectors.facing(birds.map(bird => bird.peak)) }
}

pub fn days_between(from: Place, to: Place, journal: Journal, species: Str) -> List<Day> {
  List.filled_by(to - from, at => Day {
    place: from + at,
    reading: journal.reading(from + at, species),
  })
}
