// These read the marks of Arrivals from the canvas. A lone bird's lanes share 160 to 416.
import test_tabs { BrowserTab, TestColor, wait }
import ./calendar { place_of }
import ./driving { noon_on, open_arrivals }
import ./flock { birds_of }
import ./helpers { day, miss, rufous_yard, see, watch, watched_daily }
import ./journal { Journal }
import ./outlook { outlooks_of }
import ./pixels { color_at, has_dash, is_pale, is_shaded, mark_at, sharp }

with test_tabs, Clock = noon_on("2024-04-25")

// Rufous usually comes in slot 105. This year it came in 115, which is today.
fn late_yard() -> Journal {
  var journal = rufous_yard("2024-04-25")
  see(edit journal, "Rufous", [("2024-04-25", "2024-04-25")])
  journal
}

// The radius of the bar and the ends in one of the four lanes.
fn middle(year: Int) -> F64 { 194.0 + 64.0 * F64(year - 2021) }

// The mark at an end, read on the days beyond it. `way` is -1 for a first, and 1 for a last.
fn end_mark(tab: BrowserTab, year: Int, slot: Int, way: Int) -> Str {
  if is_pale(tab, slot + way, middle(year)) { return "dot" }
  if any out in -6..=6 { is_pale(tab, slot + 2 * way, middle(year) + F64(out)) } {
    "arrow"
  } else {
    "none"
  }
}

test "each lane is shaded from its first to its last, and a bar joins the first to the usual one" {
  set_time_limit(120s)
  tab = sharp(open_arrivals(late_yard()))
  expect [99, 100, 263, 264].map(slot => is_shaded(tab, slot, middle(2021) + 23.0))
    == [false, true, true, false]
  expect [114, 115, 116].map(slot => is_shaded(tab, slot, middle(2024) + 23.0))
    == [false, true, false]
  expect [104, 105, 106].map(slot => has_dash(tab, slot, 358.5)) == [false, true, false]
  expect [104, 105].map(slot => mark_at(tab, slot, middle(2021)) == "early") == [true, false]
  expect [104, 105, 112].map(slot => mark_at(tab, slot, middle(2024))) == ["none", "late", "late"]
  expect [end_mark(tab, 2024, 115, -1), end_mark(tab, 2023, 268, 1)] == ["dot", "dot"]
}

// As WCAG defines them. It asks for a contrast of 3 in a drawing.
fn luminance(it: TestColor) -> F64 {
  [(it.r, 0.2126), (it.g, 0.7152), (it.b, 0.0722)].sum(((channel, weight)) => {
    part = F64(channel) / 255.0
    weight * if part <= 0.04045 { part / 12.92 } else { ((part + 0.055) / 1.055).pow(2.4) }
  })
}

fn contrast(light: TestColor, dark: TestColor) -> F64 {
  (luminance(light) + 0.05) / (luminance(dark) + 0.05)
}

test "each of a red bird's feathers stands out from its shade" {
  set_time_limit(120s)

  // The last of four birds is scarlet, and the last of six is crimson. Its ring is the outermost.
  others = each(3, 5)
  var journal = watched_daily("2024-01-01", "2024-04-25")
  for index in 0..others {
    see(edit journal, "Bird {index}", [("2024-01-05", "2024-01-05")])
  }

  for date in day("2024-02-01").through(day("2024-04-20")) {
    if place_of(date) % 2 == 0 { see(edit journal, "Rufous", [("{date}", "{date}")]) }
  }

  tab = open_arrivals(journal)
  tab.click("Rufous")
  _ = sharp(tab)
  shade = color_at(tab, 70, 390.0)
  expect shade.a == 255 and shade.r < shade.b and color_at(tab, 20, 390.0).a == 0
  root = 162.0 + 256.0 * F64(others) / F64(others + 11)
  for slot in 32..110 by 2 {
    expect contrast(color_at(tab, slot, root + 56.0), shade) >= 3.0
  }
}

test "an unsure end is an arrowhead, and an unsure first has no bar" {
  set_time_limit(120s)
  var journal = late_yard()
  miss(edit journal, "2023-10-01", "2023-10-08")
  miss(edit journal, "2024-04-04", "2024-04-11")
  tab = sharp(open_arrivals(journal))
  expect [end_mark(tab, 2024, 115, -1), end_mark(tab, 2023, 268, 1)] == ["arrow", "arrow"]
  expect [105, 108, 111].map(slot => mark_at(tab, slot, middle(2024))) == ["none", "none", "none"]
}

test "this year's last is unfinished, however long ago it was" with Clock = noon_on("2024-08-01") {
  set_time_limit(120s)
  var journal = late_yard()
  watch(edit journal, [("2024-04-26", "2024-08-01")])
  see(edit journal, "Rufous", [("2024-05-10", "2024-05-10")])
  expect end_mark(sharp(open_arrivals(journal)), 2024, 130, 1) == "arrow"
}

test "today is marked on the rim in Arrivals alone, and the mark moves on at midnight" {
  set_time_limit(120s)
  tab = sharp(open_arrivals(late_yard()))
  expect [114, 115, 116].map(slot => is_pale(tab, slot, 456.0)) == [false, true, false]
  wait(12h)
  expect [114, 115, 116].map(slot => is_pale(tab, slot, 456.0)) == [false, false, true]
  tab.click("Rings")
  wait(1s)
  expect not is_pale(tab, 116, 456.0)
}

test "a first year has no dashed line, and a year-round bird has only its days"
    with Clock = noon_on("2021-12-31") {
  set_time_limit(120s)
  (last, is_migrant) = each(("2021-12-25", true), ("2021-12-26", false))
  var journal = watched_daily("2021-01-01", "2021-12-31")
  see(edit journal, "Wren", [("2021-03-01", last)])
  tab = sharp(open_arrivals(journal))
  expect [mark_at(tab, 50, 162.0), mark_at(tab, 100, 200.0)] == ["bead", "violet"]
  expect not has_dash(tab, 60, 166.5)
  expect is_shaded(tab, 100, 350.0) == is_migrant and is_pale(tab, 59, 290.0) == is_migrant
}

test "a closed ring is a 90% season whatever the slider says, or all the year for a resident" {
  set_time_limit(120s)
  var journal = late_yard()
  see(edit journal, "Dove", [("2021-01-01", "2024-04-25")])
  see(edit journal, "Junco", [("2022-12-01", "2022-12-10")])
  tab = open_arrivals(journal)
  tab.click("Rufous")
  _ = sharp(tab)
  expect [10, 100, 190, 280, 340, 360].all(slot => color_at(tab, slot, 177.0).a == 255)
  expect [334, 335, 343, 344].map(slot => color_at(tab, slot, 413.0).a == 255)
    == [false, true, true, false]
}

test "a lane's words are those of its first" {
  var journal = rufous_yard("2025-06-01")
  miss(edit journal, "2022-04-01", "2022-04-08")
  migration =
    outlooks_of(journal, place_of(day("2025-06-01")))[0].migration else panic("it migrates")
  expect birds_of(journal, ["Rufous"], 90)[0].visits.map(visit => lane_words(visit, migration))
    == ["5 days early", "by Apr 15", "5 days late", "not seen", "none yet"]
}
