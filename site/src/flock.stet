// Gathers all that the page shows about each species.
import ./calendar { Slot, slot_at }
import ./journal { Journal }
import ./openings { Openings, Visit, are_balanced, are_openings }
import ./season { Season, Share, Sighting, is_season, season_of, total }
import ./watched { Watched }

pub data Bird {
  key name: Text,
  sightings: List<Sighting>,
  // The highest count of any one day.
  record: Int,
  // The middle of its busiest weeks, which doesn't depend on the share.
  peak: Slot,
  season: Season,
  visits: List<Visit>,
  // The days from its season's first to its usual opening.
  usual_wait: Int?,
  hue: F64 = 0.0,
}

// It has none unless some year is early, on time or late.
pub fn Bird.usual_opening(self) -> Slot? { slot_at(@season.run.first + (try @usual_wait)) }

// Its season, and each year's season and verdict, are those of its own sightings.
pub spec fn has_own_seasons(it: Bird, share: Share, watched: Watched) -> Bool {
  is_season(it.season, it.sightings, share)
    and are_openings(it.visits, it.usual_wait, it.sightings, it.season.run, share, watched)
}

const violet = 275.0

// The birds come in the order of their peaks, and their hues make one rainbow round the year. A
// species that was never seen is left out.
pub fn birds_of(journal: Journal, names: [Text], share: Share) -> List<Bird> {
  // Each of the species that was seen is there, and no other is.
  claim is_permutation(
    result.map(it => it.name),
    names.filter(name => total(journal.sightings_of(name)) > 0),
  )
  claim every it in result { it.sightings == journal.sightings_of(it.name) }
  claim every it in result { has_own_seasons(it, share, Watched.of(journal)) }
  claim every it in result { are_balanced(it.visits) }

  watched = Watched.of(journal)
  var birds = names.filter_map(name => bird(name, journal.sightings_of(name), share, watched))
  birds.sort_by(it => (it.peak, it.name[..]))
  step = 360.0 / F64(max(birds.size, 3))
  for index in 0..birds.size {
    birds[index].hue = (violet - step * F64(index)).floor_mod(360.0)
  }

  birds
}

fn bird(name: Str, take sightings: List<Sighting>, share: Share, watched: Watched) -> Bird? {
  claim (result is none) == (total(old sightings) == 0)
  claim if result is some(found) {
    found.name == name
      and found.sightings == old sightings
      and has_own_seasons(found, share, watched)
  }

  usual = try season_of(sightings, share)
  busiest = (try season_of(sightings, 50)).run
  Openings { visits, usual_wait } = Openings.of(sightings, usual.run, share, watched)
  Bird {
    name,
    record: try sightings.map(it => Int(it.count)).max(),
    peak: slot_at(busiest.first + busiest.length / 2),
    season: usual,
    visits,
    usual_wait,
    sightings,
  }
}
