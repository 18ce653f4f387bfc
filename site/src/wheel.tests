import test_tabs { css, wait }
import ./driving { lit_name, on_wheel, open_page, point_toward, wheel }

with test_tabs

test "tilting round the wheel lights each species in turn, and one at a time" {
  tab = open_page()
  var names = List<Text>()
  for slot in [45, 106, 167, 228, 289, 350] {
    point_toward(tab, slot, 300.0)
    expect tab.texts(css(".season[aria-pressed=true] .name")) == [lit_name(tab)]
    names.push(lit_name(tab))
  }

  expect names.join(" ") == "Costa's Broad-billed Rivoli's Berylline Rufous Anna's"
}

test "a species stays lit after the pointer leaves only if it was clicked" {
  tab = open_page()
  tab.click("Rufous")
  point_toward(tab, 45, 300.0)
  tab.hover(css("h1"))
  expect lit_name(tab) == "Rufous"
  point_toward(tab, 45, 300.0)
  tab.pointer_down()
  tab.pointer_up()
  tab.hover(css("h1"))
  expect lit_name(tab) == "Costa's"
}

test "a held species stays lit however the wheel is tilted" {
  tab = open_page()
  tab.click("Rufous")
  tab.click("Hold this bird")
  point_toward(tab, 45, 300.0)
  expect lit_name(tab) == "Rufous"
}

test "lifting a finger chooses a species, but an interrupted touch doesn't" {
  tab = open_page()
  (from, to) = (on_wheel(tab, 45, 300.0), on_wheel(tab, 167, 300.0))
  tab.finger_down(wheel(), from.x, from.y)
  tab.finger_move(wheel(), to.x, to.y)
  tab.finger_up()
  expect lit_name(tab) == "Rivoli's"
  tab.finger_down(wheel(), from.x, from.y)
  expect lit_name(tab) == "Costa's"
  tab.cancel_touch()
  expect lit_name(tab) == "Rivoli's"
}

test "the rings come with a table of the lit species' years" {
  tab = open_page()
  tab.click("Rings")
  expect tab.texts(css(".arrivals tbody tr > :first-child")).first() == "2026–27"
  point_toward(tab, 289, 300.0)
  expect tab.texts(css(".arrivals tbody tr > :first-child")).join(" ")
    == "2026 2025 2024 2023 2022 2021 2020"
  tab.click("Spiral")
  expect tab.count(css(".arrivals")) == 0
}

test "the canvas follows the screen's pixels, even if the window keeps its size" {
  tab = open_page()
  widths = [1.0, 2.0, 1.5, 1.0].map(ratio => {
    tab.resize(1280, 800, pixel_ratio: ratio)
    wait(1s)
    tab.attribute(css("#wheel"), "width") else "none"
  })

  expect widths == ["796", "1592", "1194", "796"]
}

// paint.tests reads the gaps of a wheel that's this small.
test "in any window the wheel has at least 550 of the screen's pixels, and one on its canvas for each" {
  set_time_limit(240s)
  tab = open_page()
  for ratio in [0.5, 0.8, 1.0, 1.25, 1.5, 2.0] {
    for (width, height) in [
      (260, 300), (360, 740), (700, 320), (1000, 800), (1280, 400), (1920, 200),
    ] {
      tab.resize(width, height, pixel_ratio: ratio)
      wait(1s)
      on_screen = tab.bounding_box(wheel()).width * ratio
      expect on_screen.round() >= 550.0
      expect tab.attribute(css("#wheel"), "width") == on_screen.to_fixed(0)
      expect not tab.overflows_horizontally(css("html"))
    }
  }
}
