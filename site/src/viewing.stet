// What the person has chosen to look at, and all that follows from it.
import time { Date }
import ./calendar { date_at, place_of }
import ./chart { chart_of, days_between }
import ./flock { birds_of }
import ./framing
import ./journal { Journal }
import ./notebook
import ./outlook { Outlook, arrivals_share }
import ./season { Share }
import ./spiral { Point, Spiral }
import ./tilt { point_under }

pub table Layout | label: Str {
  spiral         | "Spiral"
  rings          | "Rings"
  arrivals       | "Arrivals"
}

pub var layout = Layout.spiral
pub var share: Share = 80

// Where the pointer is, while it's over the wheel.
pub var pointer: Point? = none

// The species that's lit when the pointer isn't lighting one. While it's held, it always is.
var chosen_name = "Anna's"
pub var is_held = false

var chosen_day: Date? = none

live wheel_share: Share = if @layout == :arrivals { arrivals_share } else { @share }
pub live birds = birds_of(notebook.shown, framing.species, @wheel_share)
pub live drawn = chart_of(notebook.shown, @birds, framing.shown_years)

// The index of the one species that flashes.
pub live lit: Int = @pointed_index else @birds.find_where(bird => bird.name == @chosen_name) else 0
pub live lit_bird = @birds.get(@lit)

// Only Arrivals has one.
pub live lit_outlook: Outlook? = if @layout == :arrivals {
  framing.outlooks.first_where(it => it.name == @lit_bird?.name)
} else {
  none
}

live pointed_index: Int? = match (@pointer, @drawn.sectors) {
  (some(point), some(sectors)) if not @is_held and point.radius() > level_radius =>
    sectors.index_at(point.slot())
  else => none
}

// This near the center the wheel is almost level, and the least move would light another species.
const level_radius = 60.0

// The day in the close-up.
pub live day: Date = @pointed_day else @resting_day
pub live day_counts = notebook.shown.days.get(@day)

pub live nearby_days =
  days_between(place_of(@day) - 7, place_of(@day) + 8, notebook.shown, @lit_bird?.name else "")

// This is always on the wheel, since the keys walk from it.
live resting_day: Date = match @chosen_day {
  some(date) if framing.shown_years.has(place_of(date)) => date
  else => latest_day(notebook.shown, framing.shown_years)
}

fn latest_day(journal: Journal, spiral: Spiral) -> Date {
  last = date_at(spiral.end() - 1) else panic("every year has a December 31")
  journal.days.keys().filter(date => spiral.has(place_of(date))).max() else last
}

live pointed_day: Date? = if @layout == :spiral {
  day_under(@pointer, framing.shown_years)
} else {
  none
}

fn day_under(pointer: Point?, spiral: Spiral) -> Date? {
  date_at(try spiral.place_at(point_under(try pointer)))
}

pub fn set_layout(layout: Layout) { @layout = layout }

pub fn set_share(share: Share) { @share = share }

pub fn point_at(point: Point) { @pointer = point }

pub fn point_away() { @pointer = none }

pub fn choose(name: Str) {
  @chosen_name = name
  framing.bring_onto_wheel(name)
}

pub fn choose_day(date: Date) {
  @chosen_day = date
  framing.bring_into_view(date.year)
}

// This is for the keys, which take over from a pointer that's resting on the wheel.
pub fn walk(days: Int, years: Int) {
  date = @day.plus_days(days)?.plus_months(12 * years) else return
  if not framing.shown_years.has(place_of(date)) { return }
  choose_pointed()
  point_away()
  choose_day(date)
}

pub fn choose_pointed() {
  @chosen_day = @day
  if @lit_bird is some(bird) { @chosen_name = bird.name }
}

pub fn hold(is_held: Bool) { @is_held = is_held }
