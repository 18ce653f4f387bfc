import ./calendar { place_of }
import ./helpers { day }

const three_years = Spiral { first_year: 2023, last_year: 2025 }

test "the same date is exactly one turn further out each year, leap day or not" {
  radii =
    ["2023-03-01", "2024-03-01", "2025-03-01"].map(it => three_years.radius_at(place_of(day(it))))
  expect (radii[1] - radii[0]).is_near(64.0, 1e-9) and (radii[2] - radii[1]).is_near(64.0, 1e-9)
}

test "the year goes clockwise from the top" {
  expect Point { x: 1.0, y: -300.0 }.slot() == 0
  expect Point { x: 300.0, y: 0.0 }.slot() == 91
  expect Point { x: -1.0, y: -300.0 }.slot() == 365
}

test "every day is found at its own bead, and at the tip of its feather" {
  out = each(0.0, 50.0)
  for place in three_years.start()..three_years.end() {
    point = polar(middle_angle(slot_at(place)), three_years.radius_at(place) + out)
    expect three_years.place_at(point) == place
  }
}

test "there is no day in the hub or on the rim" {
  expect three_years.place_at(polar(1.0, each(0.0, 100.0, 460.0))) is none
}
