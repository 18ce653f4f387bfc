import test_tabs { BrowserTab, css, wait }
import ./driving { lit_name, on_wheel, open_journal, open_page, point_toward, wheel }
import ./helpers { journal_of }
import ./spiral { Point }

with test_tabs

test "tilting round the wheel lights each species in turn, and one at a time" {
  tab = open_page()
  var names = List<Text>()
  for slot in [45, 106, 167, 228, 289, 350] {
    point_toward(tab, slot, 300.0)
    expect tab.texts(css(".season[aria-pressed=true] .name")) == [lit_name(tab)]
    names.push(lit_name(tab))
  }

  expect names.join(" ") == "Costa's Broad-billed Rivoli's Berylline Rufous Anna's"
}

test "a species stays lit after the pointer leaves only if it was clicked" {
  tab = open_page()
  tab.click("Rufous")
  point_toward(tab, 45, 300.0)
  tab.hover(css("h1"))
  expect lit_name(tab) == "Rufous"
  point_toward(tab, 45, 300.0)
  tab.pointer_down()
  tab.pointer_up()
  tab.hover(css("h1"))
  expect lit_name(tab) == "Costa's"
}

test "a held species stays lit however the wheel is tilted" {
  tab = open_page()
  tab.click("Rufous")
  tab.click("Hold this bird")
  point_toward(tab, 45, 300.0)
  expect lit_name(tab) == "Rufous"
}

test "lifting a finger chooses a species, but an interrupted touch doesn't" {
  tab = open_page()
  (from, to) = (on_wheel(tab, 45, 300.0), on_wheel(tab, 167, 300.0))
  tab.finger_down(wheel(), from.x, from.y)
  tab.finger_move(wheel(), to.x, to.y)
  tab.finger_up()
  expect lit_name(tab) == "Rivoli's"
  tab.finger_down(wheel(), from.x, from.y)
  expect lit_name(tab) == "Costa's"
  tab.cancel_touch()
  expect lit_name(tab) == "Rivoli's"
}

test "the rings come with a table of the lit species' years" {
  tab = open_page()
  tab.click("Rings")
  expect tab.texts(css(".year-table tbody tr > :first-child")).first() == "2026–27"
  point_toward(tab, 289, 300.0)
  expect tab.texts(css(".year-table tbody tr > :first-child")).join(" ")
    == "2026 2025 2024 2023 2022 2021 2020"
  tab.click("Spiral")
  expect tab.count(css(".year-table")) == 0
}

test "the canvas follows the screen's pixels, even if the window keeps its size" {
  tab = open_page()
  widths = [1.0, 2.0, 1.5, 1.0].map(ratio => {
    tab.resize(1280, 800, pixel_ratio: ratio)
    wait(1s)
    tab.attribute(css("#wheel"), "width") else "none"
  })

  expect widths == ["796", "1592", "1194", "796"]
}

// paint.tests reads the gaps of a wheel that's this small.
test "in any window the wheel has at least 550 of the screen's pixels, and one on its canvas for each" {
  set_time_limit(240s)
  tab = open_page()
  for ratio in [0.5, 0.8, 1.0, 1.25, 1.5, 2.0] {
    for (width, height) in [
      (260, 300), (360, 740), (700, 320), (1000, 800), (1280, 400), (1920, 200),
    ] {
      tab.resize(width, height, pixel_ratio: ratio)
      wait(1s)
      on_screen = tab.bounding_box(wheel()).width * ratio
      expect on_screen.round() >= 550.0
      expect tab.attribute(css("#wheel"), "width") == on_screen.to_fixed(0)
      expect not tab.overflows_horizontally(css("html"))
    }
  }
}

// Whether the window shows this point of the wheel.
fn is_in_window(tab: BrowserTab, at: Point, width: Int, height: Int) -> Bool {
  box = tab.bounding_box(wheel())
  0.0 <= box.x + at.x <= F64(width) and 0.0 <= box.y + at.y <= F64(height)
}

test "the wheel fits a window that has room for it" {
  set_time_limit(120s)
  tab = open_page()
  for (width, height, ratio) in [(1280, 560, 1.0), (320, 568, 2.0), (1000, 800, 1.0)] {
    tab.resize(width, height, pixel_ratio: ratio)
    wait(1s)
    expect [0, 91, 183, 274].all(
      slot => is_in_window(tab, on_wheel(tab, slot, 500.0), width, height)
    )
    expect tab.bounding_box(wheel()).width <= tab.bounding_box(css(".panel")).width
  }
}

test "in a window that's too small, each side of the wheel can be scrolled to and pointed at" {
  set_time_limit(120s)
  (width, height, ratio) = each((360, 740, 1.0), (1280, 400, 1.0), (1100, 700, 0.5))
  tab = open_page()
  tab.resize(width, height, pixel_ratio: ratio)
  wait(1s)
  for (slot, date) in [(0, "Jan 1"), (91, "Apr 1"), (183, "Jul 2"), (274, "Oct 1")] {
    (box, rim) = (tab.bounding_box(wheel()), on_wheel(tab, slot, 495.0))
    tab.scroll_by(wheel(), rim.x - box.width / 2.0, 0.0)
    wait(1s)
    tab.scroll_by(wheel(), 0.0, tab.bounding_box(wheel()).y + rim.y - F64(height) / 2.0)
    wait(1s)
    expect is_in_window(tab, rim, width, height)
    point_toward(tab, slot, 300.0)
    expect tab.texts(css(".close-up h2")) == ["{date}, 2024"]
  }
}

test "a wheel that's too wide begins centered, a finger scrolls it, and a tap chooses a bird" {
  tab = open_page()
  tab.resize(360, 740)
  wait(1s)
  expect tab.bounding_box(wheel()).x.is_near(-95.0, 1.0)
  tab.finger_down(wheel(), 400.0, 275.0)
  tab.finger_move(wheel(), 150.0, 275.0)
  tab.finger_up()
  wait(1s)
  expect tab.bounding_box(wheel()).x <= -190.0 and lit_name(tab) == "Anna's"
  at = on_wheel(tab, 106, 450.0)
  tab.finger_down(wheel(), at.x, at.y)
  tab.finger_up()
  expect lit_name(tab) == "Broad-billed"
}

test "a wheel that's too wide follows the arrow keys" {
  tab = open_journal(journal_of([("2015-01-01", "Wren", 1), ("2026-04-01", "Wren", 1)]))
  tab.resize(360, 740)
  wait(3s)
  expect tab.bounding_box(css(".marker")).x > 360.0
  tab.press_in(wheel(), "right")
  wait(1s)
  expect tab.bounding_box(css(".marker")).x < 350.0
}
