// All that the wheel shows, worked out once so that each frame only has to paint it.
import ./calendar { Place, slots_per_year }
import ./flock { Bird }
import ./journal { Journal, Reading }
import ./openings { Visit }
import ./spiral { Spiral }
import ./tilt { Sectors }

pub data Day { key place: Place, reading: Reading }

// One species. Its `lanes` are the visits that touch the spiral's years, and its `days` cover both
// the spiral and those.
pub data Strand { bird: Bird, lanes: List<Visit>, days: List<Day> }

pub data Chart {
  spiral: Spiral,
  strands: List<Strand>,
  sectors: Sectors?,
  // If there are no strands, these days stand in, so that the zeros still show.
  bare_days: List<Day>,
}

// Every place in the range is there.
spec fn covers(days: [Day], from: Int, to: Int) -> Bool {
  days.size > 0
    and days[0].place <= from
    and to <= days[0].place + days.size
    and every at, day in days { day.place == days[0].place + at }
}

spec fn are_readings_of(species: Str, days: [Day], journal: Journal) -> Bool {
  every day in days { day.reading == journal.reading(day.place, species) }
}

spec fn is_strand_of(bird: Bird, strand: Strand, journal: Journal, spiral: Spiral) -> Bool {
  identical(strand.bird, bird)
    and are_readings_of(bird.name, strand.days, journal)
    and covers(strand.days, spiral.start(), spiral.end())
    and strand.lanes
      == bird.visits.filter(it => spiral.start() - slots_per_year < it.from < spiral.end())
    and every lane in strand.lanes { covers(strand.days, lane.from, lane.from + slots_per_year) }
}

pub fn chart_of(journal: Journal, birds: [Bird], spiral: Spiral) -> Chart {
  claim result.spiral == spiral and result.strands.size == birds.size
  claim every at, bird in birds { is_strand_of(bird, result.strands[at], journal, spiral) }

  // A day that wasn't watched never gets a bead or a feather, and one that was never gets a gap.
  claim every strand in result.strands {
    every day in strand.days {
      (day.reading is :zero | :seen(_)) == journal.has_day_at(day.place)
    }
  }

  // Each bird has a part of the rim that lights it.
  claim if birds.size <= slots_per_year { (result.sectors?.count else 0) == birds.size }
  claim if birds.is_empty() {
    covers(result.bare_days, spiral.start(), spiral.end())
      and are_readings_of("", result.bare_days, journal)
  }

  Chart {
    spiral,
    strands: birds.map(bird => strand_of(journal, bird, spiral)),
    sectors: Sectors.facing(birds.map(bird => bird.peak)),
    bare_days: if birds.is_empty() {
      days_between(spiral.start(), spiral.end(), journal, "")
    } else {
      []
    },
  }
}

fn strand_of(journal: Journal, bird: Bird, spiral: Spiral) -> Strand {
  claim is_strand_of(bird, result, journal, spiral)

  var from = spiral.start(), to = spiral.end()
  lanes = bird.visits.filter(visit => visit.from < spiral.end() and visit.end() > spiral.start())
  for lane in lanes { (from, to) = (min(from, lane.from), max(to, lane.end())) }
  Strand { bird, lanes, days: days_between(from, to, journal, bird.name) }
}

pub fn days_between(from: Place, to: Place, journal: Journal, species: Str) -> List<Day> {
  claim result.size == max(to - from, 0) and every at, day in result { day.place == from + at }
  claim are_readings_of(species, result, journal)

  var days = List<Day>()
  for place in from..to {
    days.push(Day { place, reading: journal.reading(place, species) })
  }

  days
}
