// A made-up journal from a yard in the Arizona foothills, shown until someone has their own.
import random
import time { Date }
import ./calendar { Place, date_at, new_year }
import ./journal { Counts, Journal }

const first_year = 2020
const last_year = 2026

// `peak` is the slot of its busiest day, `spread` is in days, and `shifts` is how many days late it
// is in each year. Those begin a year before the journal, whose first winter is already under way.
data Habit { name: Str, peak: Int, spread: F64, most: F64, shifts: [Int; 8] }

const habits = [
  Habit { name: "Costa's", peak: 56, spread: 21, most: 6, shifts: [0, 9, -6, 13, 2, -11, 5, -4] },
  Habit {
    name: "Broad-billed",
    peak: 116,
    spread: 25,
    most: 9,
    shifts: [0, 17, 12, 7, 1, -5, -12, -19],
  },
  Habit { name: "Rivoli's", peak: 172, spread: 23, most: 5, shifts: [0, -3, 8, -12, 15, 0, -7, 4] },
  Habit {
    name: "Berylline",
    peak: 222,
    spread: 14,
    most: 3,
    shifts: [0, 6, -9, 3, 12, -4, 0, -10],
  },
  Habit { name: "Rufous", peak: 272, spread: 18, most: 14, shifts: [0, -12, -7, 3, -4, 6, 9, 14] },
  Habit { name: "Anna's", peak: 354, spread: 34, most: 10, shifts: [0, 10, -14, 4, 18, -8, -3, 0] },
]

pub fn sample_journal() -> Journal {
  var rng = random.new(first_year), days = Map<Date, Counts>(), days_away = 0
  for place in new_year(first_year)..new_year(last_year + 1) {
    date = date_at(place) else continue
    if days_away == 0 { days_away = next_absence(edit rng) }
    if days_away > 0 { days_away -= 1 } else { days[date] = counts_at(place, edit rng) }
  }

  Journal { days }
}

// She takes a trip or two each year, and now and then misses a day.
fn next_absence(edit rng: random.Rng) -> Int {
  if rng.chance(0.005) { rng.between(6, 20) } else if rng.chance(0.04) { 1 } else { 0 }
}

fn counts_at(place: Place, edit rng: random.Rng) -> Counts {
  var counts = Counts()
  for habit in habits {
    luck = 0.55 + 0.9 * rng.float()
    count = (habit.expected_at(place) * luck + rng.float()).floor().to_int_clamped(0, 99)
    if count > 0 { counts[habit.name] = count }
  }

  counts
}

fn Habit.expected_at(self, place: Place) -> F64 {
  var birds = 0.0
  for index, shift in @shifts {
    from_peak = F64(place - new_year(first_year - 1 + index) - @peak - shift) / @spread
    birds += @most * (-from_peak * from_peak / 2.0).exp()
  }

  birds
}
