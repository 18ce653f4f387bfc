// How the wheel leans under the pointer, and which species each direction lights up.
import ./calendar { Length, Run, Slot, slot_at, slots_per_year }
import ./spiral { Point, middle_angle, polar, wheel_radius }

// The rim is shared out evenly, so that two species with the same season can both be reached.
pub data Sectors { count: Length, first: Slot }

// Turns the sectors so that each lies near its own species' peak. The peaks are in order.
pub fn Sectors.facing(peaks: [Slot]) -> Sectors? {
  count = try Length.of(peaks.size)
  var pull = Point {}
  for index, peak in peaks {
    wish = polar(middle_angle(peak - (2 * index + 1) * slots_per_year / (2 * count)), 1.0)
    pull = Point { x: pull.x + wish.x, y: pull.y + wish.y }
  }

  Sectors { count, first: pull.slot() }
}

pub fn Sectors.index_at(self, slot: Slot) -> Int {
  claim 0 <= result < @count

  slot_at(slot - @first) * @count / slots_per_year
}

pub fn Sectors.run_of(self, index: Int) -> Run {
  require 0 <= index < @count

  // Every species can be lit, by pointing at its own part of the rim and nowhere else.
  claim every slot: Slot { result.has(slot) == (@index_at(slot) == index) }

  from = (index * slots_per_year).ceil_div(@count)
  to = ((index + 1) * slots_per_year).ceil_div(@count)
  Run { first: slot_at(@first + from), length: to - from }
}

// How far the eye is from the wheel, in the wheel's units.
pub const eye_distance = 1600.0
const steepest_lean = 0.26

// The wheel dips away under the pointer, by this many radians.
pub fn lean(pointer: Point) -> F64 { steepest_lean * min(pointer.radius() / wheel_radius, 1.0) }

// The point of the leaning wheel that appears under the pointer.
pub fn point_under(pointer: Point) -> Point {
  angle = lean(pointer)
  reach = min(pointer.radius(), wheel_radius)
  stretch = eye_distance / (eye_distance * angle.cos() - reach * angle.sin())
  Point { x: pointer.x * stretch, y: pointer.y * stretch }
}
