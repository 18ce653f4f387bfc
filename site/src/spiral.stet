// Where each day lies on the wheel, which is 1,000 units across and has its center at the origin.
import math { tau }
import time { Date }
import ./calendar { Place, Slot, new_year, place_of, slot_at, slots_per_year }

pub const wheel_radius = 500.0
pub const inner_radius = 160.0
pub const outer_radius = 416.0

// This is a bead's radius, and about a pixel more.
pub const bead_clearance = 2.5

// As on a screen, y grows downward.
pub data Point { x: F64 = 0.0, y: F64 = 0.0 }

// Angles go clockwise from the top, where the year begins.
pub fn polar(angle: F64, radius: F64) -> Point {
  Point { x: radius * angle.sin(), y: -radius * angle.cos() }
}

pub fn Point.radius(self) -> F64 { @x.hypot(@y) }

pub fn Point.angle(self) -> F64 { @x.atan2(-@y).floor_mod(tau) }

pub fn Point.slot(self) -> Slot { slot_at((@angle() / day_angle).floor().to_int_clamped()) }

pub const day_angle = tau / F64(slots_per_year)

pub fn start_angle(slot: Int) -> F64 { F64(slot) * day_angle }

pub fn middle_angle(slot: Int) -> F64 { start_angle(slot) + day_angle / 2.0 }

// One turn for each year, from the inside out.
pub data Spiral { first_year: Int, last_year: Int } where first_year <= last_year

// At most this many of the years, ending as near to `last_year` as they can.
pub fn Spiral.window(self, turns: Int, last_year: Int) -> Spiral {
  require turns > 0
  claim @first_year <= result.first_year and result.last_year <= @last_year
  claim result.last_year - result.first_year + 1 == min(turns, @last_year - @first_year + 1)

  // Any year can be brought into view.
  claim if @first_year <= last_year <= @last_year {
    result.first_year <= last_year <= result.last_year
  }

  last = min(max(last_year, @first_year + turns - 1), @last_year)
  Spiral { first_year: max(last - turns + 1, @first_year), last_year: last }
}

pub fn Spiral.start(self) -> Place { new_year(@first_year) }

// The place just after the last one.
pub fn Spiral.end(self) -> Place { new_year(@last_year + 1) }

pub fn Spiral.has(self, place: Place) -> Bool { @start() <= place < @end() }

pub proof fn spiral_has_its_years(first: Date, last: Date, date: Date) {
  require first.year <= last.year

  spec spiral = Spiral { first_year: first.year, last_year: last.year }
  spec is_its_year = first.year <= date.year <= last.year
  claim (spiral.start() <= place_of(date) < spiral.end()) == is_its_year
  claim spiral.has(place_of(date)) == is_its_year
}

// The distance between two turns. The last turn needs as much again outside it, for its feathers.
pub fn Spiral.pitch(self) -> F64 {
  (outer_radius - inner_radius) / F64(@last_year - @first_year + 2)
}

pub fn Spiral.radius_at(self, place: Place) -> F64 {
  inner_radius + @pitch() * F64(place - @start()) / F64(slots_per_year)
}

// The day whose bead or feather is at this point.
pub fn Spiral.place_at(self, point: Point) -> Place? {
  innermost = @start() + point.slot()
  turns = ((point.radius() - @radius_at(innermost)) / @pitch() + 0.15).floor()
  innermost + (try turns.to_int(0, @last_year - @first_year)) * slots_per_year
}
