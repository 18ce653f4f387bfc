// These read back the figures and the canvas for a journal whose answers were worked out by hand.
import test_tabs { BrowserTab, css, wait }
import ./driving { open_journal, seasons }
import ./helpers { Stretch, day, journal_of, see, watch, watched_daily }
import ./pixels { color_at, has_dash, mark_at, sharp }

with test_tabs

// Every day of 2023 to 2025 is watched, but for March 2, 2024. Juncos are violet and wrens green.
fn open_yard() -> BrowserTab {
  var journal = journal_of([
    ("2023-03-01", "Wren", 1),
    ("2024-03-01", "Wren", 4),
    ("2025-03-01", "Wren", 9),
    ("2023-12-28", "Junco", 3),
    ("2024-01-02", "Junco", 4),
    ("2024-12-20", "Junco", 1),
    ("2024-12-31", "Junco", 1),
    ("2025-01-03", "Junco", 1),
  ])
  watch(edit journal, [("2023-01-01", "2024-03-01"), ("2024-03-03", "2025-12-31")])
  sharp(open_journal(journal))
}

fn press(tab: BrowserTab, label: Str) {
  tab.click(label)
  wait(3s)
}

// Three years leave 64 units between turns.
fn turn(year: Int, slot: Int) -> F64 { 160.0 + 64.0 * (F64(year - 2023) + F64(slot) / 366.0) }

test "the list gives each season for the share that's chosen" {
  tab = open_yard()
  expect seasons(tab) == [
    "Junco | Dec 28 – Jan 2 | 8 of 10 sightings | 6 days, across New Year",
    "Wren | Mar 1 | 14 of 14 sightings | 1 day",
  ]
  tab.type("Share of sightings", "50")
  expect seasons(tab)[0] == "Junco | Jan 2 – Jan 3 | 5 of 10 sightings | 2 days"
  tab.type("Share of sightings", "100")
  expect seasons(tab)[0] == "Junco | Dec 20 – Jan 3 | 10 of 10 sightings | 15 days, across New Year"
  expect tab.texts(css(".hub span")) == ["Dec 20 – Jan 3"]
}

test "a zero is a bead and an unwatched day is a gap, in the spiral and in the rings" {
  tab = open_yard()
  expect [60, 61, 62].map(slot => mark_at(tab, slot, turn(2024, slot))) == ["bead", "none", "bead"]
  press(tab, "Wren")
  press(tab, "Rings")
  expect [59, 61, 62].map(slot => mark_at(tab, slot, 261.5)) == ["bead", "none", "bead"]
}

test "the zeros show even before any bird has been seen" {
  tab = sharp(open_journal(journal_of([("2023-03-01", "Wren", 0), ("2025-03-01", "Wren", 0)])))
  expect [60, 61].map(slot => mark_at(tab, slot, turn(2025, slot))) == ["bead", "none"]
  expect tab.has_text(css(".notes"), "No birds yet.")
}

test "March 1 is on one spoke every year, and only a leap year fills the slot before it" {
  tab = open_yard()
  years = [2023, 2024, 2025]
  expect years.map(year => mark_at(tab, 59, turn(year, 59))) == ["none", "bead", "none"]

  // These are the widest parts of the feathers for 1, 4 and 9 birds.
  for (year, out) in [(2023, 20.0), (2024, 31.0), (2025, 43.0)] {
    expect color_at(tab, 60, turn(year, 60) + out).a == 255
    expect mark_at(tab, 60, turn(year, 60) + out * 1.4) == "none"
    expect [58, 62].map(slot => mark_at(tab, slot, turn(year, slot) + out)) == ["none", "none"]
  }
}

test "only the lit species flashes, and its season is marked to the day" {
  tab = open_yard()
  (junco, wren) = (turn(2024, 1) + 54.0, turn(2025, 60) + 54.0)
  expect [mark_at(tab, 1, junco), mark_at(tab, 60, wren)] == ["violet", "dim"]
  expect [361, 362, 1, 2].map(slot => mark_at(tab, slot, 421.0))
    == ["none", "violet", "violet", "none"]
  press(tab, "Wren")
  expect [mark_at(tab, 1, junco), mark_at(tab, 60, wren)] == ["dim", "green"]
  expect [1, 59, 60, 61].map(slot => mark_at(tab, slot, 421.0)) == ["none", "none", "green", "none"]
}

// The name is at the top of the rim. Its eights come first, and take more ink than its dots.
test "a name on the rim runs the way that its script does" {
  set_time_limit(120s)
  (name, first_side) = each(
    ("A 888888 ............ A", "left"),
    ("\u{5d0} 888888 ............ \u{5d0}", "right"),
    ("\u{627} 888888 ............ \u{627}", "right"),
  )
  tab = sharp(open_journal(journal_of([("2024-01-01", name, 1)])))
  ink = [359, 1].map(from => {
    var sum = 0
    for slot in from..from + 6 {
      for radius in 478..486 { sum += color_at(tab, slot, F64(radius)).a }
    }

    sum
  })

  expect if first_side == "left" { ink[0] > 2 * ink[1] } else { ink[1] > 2 * ink[0] }
}

test "a closed ring is exactly its species' season" {
  tab = open_yard()
  press(tab, "Wren")
  press(tab, "Rings")
  expect [361, 362, 1, 2].map(slot => mark_at(tab, slot, 174.0))
    == ["none", "violet", "violet", "none"]
}

test "the rings and their table agree on which winters were early and late" {
  tab = open_yard()
  press(tab, "Rings")
  expect tab.texts(css(".year-table tbody tr")) == [
    "2025–26 – not seen",
    "2024–25 Dec 20 – Jan 3 4 days early",
    "2023–24 Dec 28 – Jan 2 4 days late",
    "2022–23 – too little watched",
  ]

  expect tab.is_visible("Usually opens Dec 24")

  // These are December 17, 23, 24 and 30. The bar of 2023–24 is at 250, and the next at 308.7.
  slots = [351, 357, 358, 364]
  expect slots.map(slot => mark_at(tab, slot, 308.7)) == ["none", "early", "dim", "dim"]
  expect slots.map(slot => mark_at(tab, slot, 250.0)) == ["none", "none", "late", "dim"]

  // The winters now open on January 2 and December 31.
  tab.type("Share of sightings", "55")
  wait(1s)
  expect tab.texts(css(".year-table tbody tr"))[2] == "2023–24 Jan 2 1 day late"
  expect tab.is_visible("Usually opens Jan 1")
  expect mark_at(tab, 0, 250.0) == "late" and mark_at(tab, 358, 250.0) == "none"
}

test "each lane is shaded for its own year's season, with a dot where that opens" {
  tab = open_yard()
  press(tab, "Rings")

  // December 24 is in the season of 2024–25, which opens on the 20th, but not in the one before.
  expect [mark_at(tab, 358, 325.0), mark_at(tab, 358, 266.0)] == ["dim", "none"]
  expect mark_at(tab, 354, 312.5) == "early"
}

test "the dashed line marks the usual opening, and stops short of each row of beads" {
  tab = open_yard()
  press(tab, "Rings")

  // It runs between December 23 and 24. The beads of 2022–23 would be at 162, had she watched.
  expect [162.0, 166.5].map(radius => has_dash(tab, 358, radius)) == [false, true]
}

// Every day from `first` to `last` is watched, and a wren is seen on each day of its stays.
fn open_rings(first: Str, last: Str, stays: [Stretch]) -> BrowserTab {
  var journal = watched_daily(first, last)
  see(edit journal, "Wren", stays)
  tab = sharp(open_journal(journal))
  tab.type("Share of sightings", "100")
  press(tab, "Rings")
  tab
}

test "the usual opening is the middle year's, and not the season's first day" {
  tab = open_rings("2021-01-01", "2023-12-31", [
    ("2021-04-10", "2021-04-19"), ("2022-04-15", "2022-04-24"), ("2023-04-20", "2023-04-29"),
  ])
  expect tab.texts(css(".hub span")) == ["Apr 10 – Apr 29"]
  expect tab.is_visible("Usually opens Apr 15") and tab.has_text(css(".legend"), "Usually opens")
  expect [100, 105].map(slot => has_dash(tab, slot, 166.5)) == [false, true]
}

test "years that are off the wheel count toward the usual opening" {
  tab = open_rings("2009-01-01", "2023-12-31", [
    ("2009-04-10", "2009-04-19"), ("2010-04-15", "2010-04-24"), ("2023-04-20", "2023-04-29"),
  ])
  expect tab.has_text(css(".notes"), "The wheel shows 2012 to 2023")
  expect tab.is_visible("Usually opens Apr 15")
}

test "with no year to judge, there's no usual opening and no dashed line" {
  tab = open_rings("2021-04-01", "2021-06-29", [("2021-04-01", "2021-06-29")])
  expect tab.texts(css(".year-table tbody tr")) == ["2021 Apr 1 – Jun 29 too little watched"]
  expect not tab.has_text(css("main"), "Usually opens") and not has_dash(tab, 91, 166.5)
}

test "the close-up draws a zero, a count and an unwatched day differently" {
  tab = open_journal(journal_of([("2024-02-29", "Wren", 0), ("2024-03-01", "Wren", 4)]))
  expect tab.texts(css(".close-up li:has(circle)")) == ["29"]
  expect tab.texts(css(".close-up li:has(.vane)")) == ["1"]
  expect tab.texts(css(".close-up .unwatched")).join(" ") == "23 24 25 26 27 28 2 3 4 5 6 7 8"
}
