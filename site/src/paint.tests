// These read every zero and every gap from the canvas, with as many years and species as it shows.
import test_tabs { BrowserTab, TestColor, css, wait }
import time { Date }
import ./calendar { Place, date_at, place_of }
import ./driving { is_all_readable, noon_on, open_journal, pixel_at, seasons, wheel }
import ./flock { Bird, birds_of }
import ./helpers { day }
import ./journal { Counts, Journal }

with test_tabs

table Screen | width: Int | height: Int | pixel_ratio: F64 {
  desktop    | 1280       | 800         | 1.0
  laptop     | 1366       | 650         | 1.0
  phone      | 360        | 740         | 2.0
  narrow     | 360        | 740         | 1.0
  short      | 1280       | 560         | 1.0
  tiny       | 320        | 568         | 2.0
}

// She watches every other day, so each gap has a mark on both sides. The days that one yard skips
// are those that the other has. Their first birds come half a year apart, which puts the innermost
// ring's words at the bottom of one wheel and at the top of the other.
table Yard | parity: Int | first_arrival: Int {
  winter   | 0           | 346
  summer   | 1           | 150
}

const names: List<Text> = ["Auk", "Crow", "Dove", "Emu", "Finch", "Gull", "Hawk", "Ibis"]

// The wheel shows 2015 to 2026. The year before them gives the rings a thirteenth lane.
const wheel_start = 2015 * 366
const wheel_end = 2027 * 366

fn Yard.journal(self) -> Journal {
  var journal = Journal {}
  for date in day("2014-01-01").through(day("2026-12-31")) {
    place = place_of(date)
    if (place + date.year) % 2 != @parity { continue }
    var counts = Counts()
    for index, name in names {
      arrival = @first_arrival + index * 20 + [0, 9, 0, -9][date.year % 4]
      is_seen = (place - arrival) % 366 < 70 and (place + index) % 7 != 0
      if is_seen { counts[name] = 3 + place % 3 }
    }

    journal.days[date] = counts
  }

  journal
}

// Where a day's bead or gap should be, in a wheel whose own radius is 500.
data Spot { place: Place, radius: F64 }

fn spiral_spots() -> List<Spot> {
  List.filled_by(wheel_end - wheel_start, days => Spot {
    place: wheel_start + days,
    radius: 160.0 + 256.0 / 13.0 * F64(days) / 366.0,
  })
}

// Seven closed rings take a part each, and the open one takes eleven.
fn ring_spots(bird: Bird, ring: Int) -> List<Spot> {
  lanes = bird.visits.filter(it => wheel_start - 366 < it.from < wheel_end)
  var spots = List<Spot>()
  for index, lane in lanes {
    radius = 162.0 + 256.0 / 18.0 * (F64(ring) + 11.0 * F64(index) / F64(lanes.size))
    for place in lane.from..lane.from + 366 { spots.push(Spot { place, radius }) }
  }

  spots
}

// How much white there is in a pixel, once it's laid on the dark plate. A bead is pearl, and all
// that should lie behind one is dark or deep in color.
fn paleness(color: TestColor) -> Int {
  (min(color.r, min(color.g, color.b)) * color.a + 11 * (255 - color.a)) / 255
}

// The gaps that are over half as pale as the faintest zero, wherever on the wheel that is.
fn unclear_gaps(tab: BrowserTab, journal: Journal, species: Str, spots: [Spot]) -> List<Text> {
  width = tab.bounding_box(wheel()).width
  var zeros = List<(Int, Date)>(), gaps = List<(Int, Date)>()
  for spot in spots {
    date = date_at(spot.place) else continue
    if journal.days.get(date) is some(counts) and counts.has(species) { continue }
    at = pixel_at(width, spot.place % 366, spot.radius)
    pale = paleness(tab.color_at(css("#wheel"), at.x, at.y))
    if journal.days.has(date) { zeros.push((pale, date)) } else { gaps.push((pale, date)) }
  }

  expect zeros.size > 1500 and gaps.size > 1500
  (faintest, zero_date) = zeros.min() else panic("there are zeros")
  unclear = gaps.filter(((pale, _)) => pale * 2 > faintest)
  unclear.map(((pale, date)) => "{date} is {pale}, and the zero on {zero_date} is {faintest}")
}

// `lit` counts the birds from the innermost ring.
fn unclear_gaps_on_any_screen(layout: Str, journal: Journal, lit: Int) -> List<Text> {
  bird = birds_of(journal, names, if layout == "Arrivals" { 90 } else { 80 })[lit]
  spots = if layout == "Spiral" { spiral_spots() } else { ring_spots(bird, lit) }
  tab = open_journal(journal)
  expect seasons(tab).size == 8 and tab.has_text(css(".notes"), "The wheel shows 2015 to 2026")
  tab.click(layout)
  tab.click(bird.name)

  var found = List<Text>()
  for screen in Screen.all {
    tab.resize(screen.width, screen.height, pixel_ratio: screen.pixel_ratio)
    wait(3s)
    for gap in unclear_gaps(tab, journal, bird.name, spots) { found.push("{screen.name}: {gap}") }
  }

  found
}

test "every gap in a full spiral is darker than every zero" {
  set_time_limit(240s)
  (yard, lit) = each((Yard.winter, 0), (Yard.summer, 5))
  expect unclear_gaps_on_any_screen("Spiral", yard.journal(), lit) == []
}

test "every gap in the innermost ring is darker than every zero, even among words and openings" {
  set_time_limit(240s)
  expect unclear_gaps_on_any_screen("Rings", each(Yard.winter, :summer).journal(), 0) == []
}

test "every gap in a ring further out is darker than every zero, even on a brighter shade" {
  set_time_limit(240s)
  (yard, lit) = each((Yard.winter, 1), (Yard.summer, 5))
  expect unclear_gaps_on_any_screen("Rings", yard.journal(), lit) == []
}

test "in Arrivals every gap is darker than every zero, even beside a first, a last and today's mark"
    with Clock = noon_on("2026-12-31") {
  set_time_limit(240s)

  // The outermost ring is the one beside today's mark.
  expect unclear_gaps_on_any_screen("Arrivals", Yard.summer.journal(), 7) == []
}

test "in Arrivals every gap in the innermost ring is darker than every zero, even beside unsure ends" {
  set_time_limit(240s)
  var journal = Yard.winter.journal()
  for visit in birds_of(journal, names, 100)[0].visits {
    if visit.year % 3 == 0 { continue }
    stay = (visit.season else continue).run
    first = visit.from + (stay.first - visit.from).floor_mod(366)
    for days in 8..18 {
      for place in [first - days, first + stay.length + days] {
        journal.forget(date_at(place) else continue)
      }
    }
  }

  expect unclear_gaps_on_any_screen("Arrivals", journal, 0) == []
}

test "with a full wheel, the list and both year tables fit a phone" {
  set_time_limit(120s)
  tab = open_journal(Yard.winter.journal())
  tab.resize(360, 740)
  tab.click("Rings")
  expect is_all_readable(tab, ".year-table", 360)
  tab.click("Arrivals")
  expect is_all_readable(tab, ".year-table", 360) and is_all_readable(tab, ".this-year", 360)
}
