// Finds a season: the shortest run of days that holds a chosen share of a species' sightings.
import ./calendar { Length, Place, Run, Slot, slot_at, slots_per_year, whole_year }

// In percent.
pub type Share = Int where 1 <= it <= 100

// Each bird that was counted is one sighting, so this stands for `count` of them.
pub data Sighting { place: Place, count: u32 }

pub spec fn total(sightings: [Sighting]) -> Int { sightings.sum(it => Int(it.count)) }

// How many of the sightings fall in the run, whatever their year.
pub spec fn held_by(run: Run, sightings: [Sighting]) -> Int {
  sightings.sum(it => if run.has(slot_at(it.place)) { Int(it.count) } else { 0 })
}

pub spec fn holds_share(run: Run, sightings: [Sighting], share: Share) -> Bool {
  held_by(run, sightings) * 100 >= total(sightings) * share
}

pub data Season { run: Run, held: Int, total: Int }

pub spec fn is_season(season: Season, sightings: [Sighting], share: Share) -> Bool {
  season.held == held_by(season.run, sightings)
    and season.total == total(sightings)
    and holds_share(season.run, sightings, share)
    and every other: Run {
      other.length >= season.run.length or not holds_share(other, sightings, share)
    }
    and every other: Run {
      other.length != season.run.length or wins_tie(season.run, other, sightings)
    }
}

// Of equally short runs, the fullest wins, and then the one that begins first in the year.
spec fn wins_tie(run: Run, other: Run, sightings: [Sighting]) -> Bool {
  lead = held_by(run, sightings) - held_by(other, sightings)
  lead > 0 or (lead == 0 and run.first <= other.first)
}

// The tie-breaks leave no choice, so a claim that something is the season says all there is to say.
pub proof fn there_is_one_season(a: Season, b: Season, sightings: [Sighting], share: Share) {
  require is_season(a, sightings, share) and is_season(b, sightings, share)
  claim a == b
}

// A season never opens or closes on a date when the bird wasn't seen.
pub proof fn season_ends_are_sightings(season: Season, sightings: [Sighting], share: Share) {
  require total(sightings) > 0 and is_season(season, sightings, share)
  claim any it in sightings { it.count > 0 and slot_at(it.place) == season.run.first }
  claim any it in sightings { it.count > 0 and slot_at(it.place) == season.run.last() }

  run = season.run
  first_day = Run { first: run.first, length: 1 }
  last_day = Run { first: run.last(), length: 1 }
  if run.length > 1 {
    but_first = Run { first: slot_at(run.first + 1), length: run.length - 1 }
    but_last = Run { first: run.first, length: run.length - 1 }
    runs_add_up(run, first_day, but_first, sightings)
    runs_add_up(run, last_day, but_last, sightings)

    // Without either end, the run would be too short to hold the share.
    prove not holds_share(but_first, sightings, share)
      and not holds_share(but_last, sightings, share)
  }

  prove held_by(first_day, sightings) > 0 and held_by(last_day, sightings) > 0
}

pub fn season_of(sightings: [Sighting], share: Share) -> Season? {
  claim (result is none) == (total(sightings) == 0)
  claim if result is some(season) { is_season(season, sightings, share) }

  tally = Tally.of(sightings)
  if tally.total() == 0 { return none }
  shortest = tally.shortest_run((tally.total() * share).ceil_div(100))
  run = tally.fullest_run(shortest.length)
  Season { run, held: tally.held_by(run), total: tally.total() }
}

// How many sightings come before each slot of the calendar, and lastly how many there are in all.
type Tally { before: List<Int> }
  claim @before.size == slots_per_year + 1 and @before[0] == 0
  claim every later in 0..@before.size {
    every earlier in 0..later { @before[earlier] <= @before[later] }
  }

fn Tally.of(sightings: [Sighting]) -> Tally {
  claim result.total() == total(sightings)
  claim every run: Run { result.held_by(run) == held_by(run, sightings) }

  var counts = List.filled(slots_per_year, 0)
  for sighting in sightings { counts[slot_at(sighting.place)] += sighting.count }

  var before: List<Int> = [0]
  proof ends_of_calendar(sightings)
  for slot in 0..slots_per_year {
    invariant before.size == slot + 1
    invariant every done in 0..=slot { before[done] == seen_before(done, sightings) }

    before.push(before[slot] + counts[slot])
  }

  // What a run holds is the difference between two of these totals.
  prove every run: Run { held_by(run, sightings) == seen_between(run, sightings) } by {
    run_is_difference(run, sightings)
  }

  Tally { before }
}

fn Tally.total(self) -> Int { @before[slots_per_year] }

fn Tally.held_by(self, run: Run) -> Int {
  end = run.first + run.length
  if end <= slots_per_year { return @before[end] - @before[run.first] }
  @total() - @before[run.first] + @before[end - slots_per_year]
}

// Each first day only has to beat the best run so far, so this goes once round the calendar.
fn Tally.shortest_run(self, needed: Int) -> Run {
  require needed <= @total()
  claim @held_by(result) >= needed
  claim every other: Run { other.length >= result.length or @held_by(other) < needed }

  var best = whole_year
  for first in 0..slots_per_year {
    invariant @held_by(best) >= needed and @beats_runs_before(first, best, needed)

    while best.length > 1 {
      shorter = Run { first, length: best.length - 1 }
      if @held_by(shorter) < needed { break }
      best = shorter
    }
  }

  best
}

fn Tally.fullest_run(self, length: Length) -> Run {
  claim result.length == length
  claim every other: Run {
    other.length != length or @held_by(other) <= @held_by(result)
  }

  claim every other: Run {
    other.length != length or other.first >= result.first or @held_by(other) < @held_by(result)
  }

  var best = Run { first: 0, length }
  for first in 1..slots_per_year {
    invariant every other: Run {
      other.length != length or other.first >= first or @held_by(other) <= @held_by(best)
    }

    run = Run { first, length }
    if @held_by(run) > @held_by(best) { best = run }
  }

  best
}

// The rest is for the proofs.

spec fn Tally.beats_runs_before(self, first: Int, best: Run, needed: Int) -> Bool {
  every other: Run {
    other.first >= first or other.length >= best.length or @held_by(other) < needed
  }
}

spec fn seen_before(slot: Int, sightings: [Sighting]) -> Int {
  sightings.sum(it => if slot_at(it.place) < slot { Int(it.count) } else { 0 })
}

spec fn seen_between(run: Run, sightings: [Sighting]) -> Int {
  end = run.first + run.length
  until_end = if end <= slots_per_year {
    seen_before(end, sightings)
  } else {
    total(sightings) + seen_before(end - slots_per_year, sightings)
  }

  until_end - seen_before(run.first, sightings)
}

proof fn ends_of_calendar(sightings: [Sighting]) {
  claim seen_before(0, sightings) == 0
  claim seen_before(slots_per_year, sightings) == total(sightings)

  if sightings.size > 0 { ends_of_calendar(sightings[..sightings.size - 1]) }
}

proof fn run_is_difference(run: Run, sightings: [Sighting]) {
  claim held_by(run, sightings) == seen_between(run, sightings)

  if sightings.size > 0 { run_is_difference(run, sightings[..sightings.size - 1]) }
}

proof fn runs_add_up(whole: Run, a: Run, b: Run, sightings: [Sighting]) {
  require every slot: Slot {
    whole.has(slot) == (a.has(slot) or b.has(slot)) and not (a.has(slot) and b.has(slot))
  }

  claim held_by(whole, sightings) == held_by(a, sightings) + held_by(b, sightings)

  if sightings.size > 0 { runs_add_up(whole, a, b, sightings[..sightings.size - 1]) }
}
