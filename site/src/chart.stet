// All that the wheel shows, worked out once so that each frame only has to paint it.
import ./arrivals { Visit }
import ./calendar { Place }
import ./flock { Bird }
import ./journal { Journal, Reading }
import ./spiral { Spiral }
import ./tilt { Sectors }

pub data Day { key place: Place, reading: Reading }

// One species. Its `lanes` are the visits that touch the spiral's years, and its `days` cover both
// the spiral and those.
pub data Strand { bird: Bird, lanes: List<Visit>, days: List<Day> }

pub data Chart {
  spiral: Spiral,
  strands: List<Strand>,
  sectors: Sectors?,
  // If there are no strands, these days stand in, so that the zeros still show.
  bare_days: List<Day>,
}

pub fn chart_of(journal: Journal, birds: [Bird], spiral: Spiral) -> Chart {
  Chart {
    spiral,
    strands: birds.map(bird => strand_of(journal, bird, spiral)),
    sectors: Sectors.facing(birds.map(bird => bird.peak)),
    bare_days: if birds.is_empty() {
      days_between(spiral.start(), spiral.end(), journal, "")
    } else {
      []
    },
  }
}

fn strand_of(journal: Journal, bird: Bird, spiral: Spiral) -> Strand {
  var from = spiral.start(), to = spiral.end()
  lanes = bird.visits.filter(visit => visit.from < spiral.end() and visit.end() > spiral.start())
  for lane in lanes { (from, to) = (min(from, lane.from), max(to, lane.end())) }
  Strand { bird, lanes, days: days_between(from, to, journal, bird.name) }
}

pub fn days_between(from: Place, to: Place, journal: Journal, species: Str) -> List<Day> {
  var days = List<Day>()
  for place in from..to {
    days.push(Day { place, reading: journal.reading(place, species) })
  }

  days
}
