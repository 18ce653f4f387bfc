// What the person has chosen to look at, and all that follows from it.
import ./chart { chart_of }
import ./flock { birds_of }
import ./sample { sample_journal }
import ./season { Share }
import ./spiral { Point, Spiral }

live shown = sample_journal()

pub table Layout | label: Str {
  spiral         | "Spiral"
  rings          | "Rings"
}

pub var layout = Layout.spiral
pub var share: Share = 80

// Where the pointer is, while it's over the wheel.
pub var pointer: Point? = none

// The species that's lit when the pointer isn't lighting one. While it's held, it always is.
var chosen_name = "Anna's"
pub var is_held = false

pub live birds = birds_of(@shown, @shown.species(), @share)

live years = @shown.days.keys().map(date => date.year)
live turns = Spiral { first_year: @years.min() else 0, last_year: @years.max() else 0 }
pub live drawn = chart_of(@shown, @birds, @turns)

// The index of the one species that flashes.
pub live lit: Int = @pointed_index else @birds.find_where(bird => bird.name == @chosen_name) else 0
pub live lit_bird = @birds.get(@lit)

live pointed_index: Int? = match (@pointer, @drawn.sectors) {
  (some(point), some(sectors)) if not @is_held and point.radius() > level_radius =>
    sectors.index_at(point.slot())
  else => none
}

// This near the center the wheel is almost level, and the least move would light another species.
const level_radius = 60.0

pub fn set_layout(layout: Layout) { @layout = layout }

pub fn set_share(share: Share) { @share = share }

pub fn point_at(point: Point) { @pointer = point }

pub fn point_away() { @pointer = none }

pub fn choose(name: Str) { @chosen_name = name }

pub fn choose_pointed() {
  if @lit_bird is some(bird) { @chosen_name = bird.name }
}

pub fn hold(is_held: Bool) { @is_held = is_held }
