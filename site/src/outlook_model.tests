// A slow model of "This year", written from the ticket's words. It reads the journal a day at a
// time, and shares only the calendar and the season with the code.
import random
import ./calendar { date_at, date_name, new_year, slot_at, slot_name }
import ./journal { Counts, Journal }
import ./outlook { outlooks_of }
import ./season { season_of }

fn is_logged(journal: Journal, place: Int) -> Bool {
  date_at(place) is some(date) and journal.days.has(date)
}

fn is_watched(journal: Journal, place: Int) -> Bool {
  if date_at(place) is not none { return is_logged(journal, place) }
  is_logged(journal, place - 1) and is_logged(journal, place + 1)
}

fn seen_between(journal: Journal, from: Int, to: Int) -> List<Int> {
  List.filled_by(to - from, at => from + at).filter(at => journal.reading(at, "Wren") is :seen(_))
}

// `way` is -1 for a first, and 1 for a last.
fn is_sure(journal: Journal, place: Int, way: Int) -> Bool {
  var days = ""
  for step in 1..=21 {
    if journal.reading(place + way * step, "Wren") is :seen(_) { return false }
    days.add(if is_watched(journal, place + way * step) { "w" } else { "-" })
  }

  not days.contains("--------")
}

fn middle(days: [Int]) -> Int? {
  if days.is_empty() { return none }
  (days.sorted()[(days.size - 1) / 2] + days.sorted()[days.size / 2]) / 2
}

fn name(place: Int?) -> Text { slot_name(slot_at(place else return "none")) }

fn days_of(count: Int) -> Text {
  if count == 1 { "1 day" } else { "{count} days" }
}

// The wren's line, its usual first and its usual last.
fn model(journal: Journal, today: Int) -> List<Text> {
  season = (season_of(journal.sightings_of("Wren"), 90) else return []).run
  if season.length > 270 { return ["Here all year", "none", "none"] }
  var start = new_year(2015) + season.first - (366 - season.length) / 2
  var firsts = List<Int>(), lasts = List<Int>(), years_seen = 0, years_watched = 0
  while start + 366 <= today {
    if any place in start..start + 366 { is_logged(journal, place) } { years_watched += 1 }
    seen = seen_between(journal, start, start + 366)
    if (seen.first(), seen.last()) is (some(first), some(last)) {
      years_seen += 1
      if is_sure(journal, first, -1) { firsts.push(first - start) }
      if is_sure(journal, last, 1) { lasts.push(last - start) }
    }

    start += 366
  }

  due = middle(firsts).map(days => start + days)
  is_regular = years_seen * 2 >= years_watched
  [
    line(journal, today, start, due, is_regular),
    name(due),
    name(middle(lasts).map(it => start + it)),
  ]
}

fn line(journal: Journal, today: Int, start: Int, usual: Int?, is_regular: Bool) -> Text {
  if seen_between(journal, start, start + 366).first() is some(first) {
    if not is_sure(journal, first, -1) { return "Came by {name(first)}" }
    late = first - (usual else return "Came {name(first)}")
    if late == 0 { return "Came {name(first)}, on time" }
    return "Came {name(first)}, {days_of(late.abs())} {if late > 0 { "late" } else { "early" }}"
  }

  if usual is some(due) and is_regular {
    if due >= today { return "Due {name(due)}" }
    if today - due <= 30 and is_sure(journal, today, -1) { return "{days_of(today - due)} overdue" }
    return "Was due {name(due)}"
  }

  latest = journal.days.filter((_, counts) => counts.has("Wren")).keys().max()
  "Last seen {date_name(latest else panic("the wren was seen"))}"
}

// She takes breaks of about a week, and the wren skips years, shifts its dates and sometimes
// strays.
fn random_yard(edit rng: random.Rng, arrival: Int, today: Int) -> Journal {
  var journal = Journal {}, days_away = 0
  for place in new_year(2019) + rng.below(366)..=today {
    if days_away == 0 and rng.chance(0.03) { days_away = rng.between(5, 10) }
    if days_away > 0 {
      days_away -= 1
    } else {
      journal.days[date_at(place) else continue] = Counts()
    }
  }

  length = rng.between(1, 340)
  for year in 2018..=2024 {
    if rng.chance(0.3) { continue }
    first = new_year(year) + arrival + rng.between(0, 40)
    for place in first..first + 366 {
      if not rng.chance(if place < first + length { 0.6 } else { 0.002 }) { continue }
      if edit journal.days.get(date_at(place) else continue) is some(counts) { counts["Wren"] = 1 }
    }
  }

  journal
}

test "each line and usual date agrees with the model" {
  set_time_limit(120s)
  var rng = random.new(14), lines = ""
  for _ in 0..400 {
    arrival = rng.below(366)
    since = if rng.chance(0.6) { rng.below(60) } else { rng.below(366) }
    today = new_year(rng.between(2020, 2024)) + arrival + since
    journal = random_yard(edit rng, arrival, today)
    found = outlooks_of(journal, today).flat_map(it => {
      words: List<Text> = [
        it.status.label(),
        name(it.migration?.usual_first),
        name(it.migration?.usual_last),
      ]
      words
    })

    expect found == model(journal, today)
    lines.add(found.join(" "))
  }

  for words in ["Here", "early", "late", "Came by", "Last seen", "Due", "overdue", "Was due"] {
    expect lines.contains(words)
  }
}
