import test_tabs { BrowserTab, css, wait }
import ./calendar { place_of }
import ./driving {
  is_all_readable, on_wheel, open_journal, open_page, point_toward, save_in_another_tab, wheel,
}
import ./helpers { big_day, day, journal_of }

with test_tabs

fn shown_day(tab: BrowserTab) -> Text { tab.texts(css(".close-up h2")).join("") }

// On a flat wheel this point would be in 2025. The lean brings the root of 2026's feather under it.
test "the marked day is the one under the pointer, although the wheel leans" {
  tab = open_page()
  point_toward(tab, 60, 344.0)
  wait(3s)
  expect shown_day(tab) == "Mar 1, 2026"
  (frame, marker) = (tab.bounding_box(wheel()), tab.bounding_box(css(".marker")))
  pointer = on_wheel(tab, 60, 344.0)
  expect (marker.x + marker.width / 2.0).is_near(frame.x + pointer.x, 4.0)
  expect (marker.y + marker.height / 2.0).is_near(frame.y + pointer.y, 4.0)
}

// How near to the wheel's center the marker comes, and how far, where the wheel's radius is 500.
fn marker_reach(tab: BrowserTab) -> (F64, F64) {
  (frame, marker) = (tab.bounding_box(wheel()), tab.bounding_box(css(".marker")))
  x = marker.x + marker.width / 2.0 - frame.x - frame.width / 2.0
  y = marker.y + marker.height / 2.0 - frame.y - frame.height / 2.0
  (middle, half) = (x.hypot(y) * 1000.0 / frame.width, marker.width * 500.0 / frame.width)
  (middle - half, middle + half)
}

test "the marker doesn't lie over the days beside the chosen one" {
  tab = open_journal(journal_of([("2026-01-01", "Wren", 0)]))
  wait(3s)

  // The spiral begins at 160, and a bead's radius is at most 1.5.
  expect marker_reach(tab).0 > 161.5
}

test "the marker stays between two rows of beads, for any number of turns, on any screen" {
  set_time_limit(240s)
  tab = open_page()
  for turns in 1..=12 {
    last = day("{2014 + turns}-{turns.zero_pad(2)}-15")
    journal = journal_of([("2015-01-01", "Wren", 1), ("{last}", "Wren", 0)])
    save_in_another_tab(tab, journal)
    pitch = 256.0 / F64(turns + 1)
    row = 160.0 + pitch * F64(place_of(last) - 2015 * 366) / 366.0
    for (width, height) in [(1280, 800), (320, 568)] {
      tab.resize(width, height)
      wait(2s)
      (inner, outer) = marker_reach(tab)
      expect row + 1.5 < inner < row + 4.0 and inner + 10.0 < outer < row + pitch - 1.5
    }
  }
}

test "a day stays in the close-up once it's clicked" {
  tab = open_page()
  point_toward(tab, 60, 175.0)
  tab.pointer_down()
  tab.pointer_up()
  point_toward(tab, 200, 300.0)
  tab.hover(css("h1"))
  expect shown_day(tab) == "Mar 1, 2020"
}

test "the arrow keys walk by days and years, and stop at the spiral's ends" {
  tab = open_page()
  point_toward(tab, 60, 175.0)
  var days = List<Text>()
  for key in ["left", "down", "up", "right"] {
    tab.press_in(wheel(), key)
    days.push(shown_day(tab))
  }

  expect days == ["Feb 29, 2020", "Feb 29, 2020", "Feb 28, 2021", "Mar 1, 2021"]
}

test "on the smallest screen the close-up tells the lit species' zero from a gap, in both views" {
  tab = open_journal(journal_of([("2023-02-28", "Junco", 2), ("2023-03-02", "Wren", 4)]))
  tab.resize(320, 568)
  tab.click(each("Spiral", "Rings"))
  for (species, zero, seen) in [("Wren", "28", "2"), ("Junco", "2", "28")] {
    tab.click(species)
    expect tab.texts(css(".close-up li:has(circle)")) == [zero]
    expect tab.texts(css(".close-up li:has(.vane)")) == [seen]
    expect tab.bounding_box(css(".close-up circle")).width >= 4.0
    expect tab.is_visible("Mar 1, 2023: didn't watch")
  }
}

test "all of a day's twenty counts show, with no scrolling inside the close-up" {
  set_time_limit(120s)
  (width, height) = each((1280, 800), (360, 740))
  tab = open_journal(big_day())
  tab.resize(width, height)
  expect tab.texts(css(".close-up p"))[0].split_text(", ").list().size == 20

  // At most two of these names fit on a line, and a line is over 18 points high.
  (card, counts) = (tab.bounding_box(css(".close-up")), tab.bounding_box(css(".close-up p")))
  expect counts.height > 10.0 * 18.0 and counts.y + counts.height <= card.y + card.height
  expect is_all_readable(tab, ".close-up", width)
}
