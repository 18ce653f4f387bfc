// Paints what Arrivals has on the lit bird's lanes: each year's stay, from its first to its last.
import browser
import ./calendar { Run, slot_at }
import ./chart { Strand }
import ./colors { night, pearl, stay_color }
import ./marks { Pen, stroke }
import ./migration { Migration, first_name }
import ./openings { Timing, Visit }
import ./ring_marks { paint_bar, paint_dashes, paint_dot, paint_shade, paint_words }
import ./rings { Band }
import ./spiral { polar, start_angle }

// This goes behind the feathers. A year-round bird has no migration, and gets no shade.
pub fn paint_stays(pen: Pen, strand: Strand, migration: read Migration?, ring: Band) {
  for index, visit in strand.lanes {
    stay = migration?.stays.get(visit.year) else continue
    run = Run { first: slot_at(stay.first.place), length: stay.last.place - stay.first.place + 1 }
    paint_shade(pen, run, ring.lane(index, strand.lanes.size), stay_color)
  }
}

pub fn paint_firsts_and_lasts(pen: Pen, strand: Strand, migration: read Migration?, ring: Band) {
  it = migration else return
  for index, visit in strand.lanes {
    lane = ring.lane(index, strand.lanes.size)
    words = "{visit.name(it.season)} · {lane_words(visit, it)}"
    paint_words(pen, words, it.season, lane, it.days_late(visit.year))
    paint_ends(pen, it, visit.year, lane)
    if it.usual_first is some(usual) { paint_dashes(pen, slot_at(usual), lane) }
  }
}

fn lane_words(visit: Visit, migration: Migration) -> Text {
  if migration.days_late(visit.year) is some(days) { return Timing.of(days).label() }
  if migration.stays.get(visit.year) is some(stay) { return first_name(stay.first, none) }
  if visit.year < migration.this_year { visit.timing.label() } else { "none yet" }
}

// A sure end is a dot, and any other is an arrowhead that points to where the true one may lie.
fn paint_ends(pen: Pen, migration: Migration, year: Int, lane: Band) {
  stay = migration.stays.get(year) else return
  (from, to) = (start_angle(slot_at(stay.first.place)), start_angle(slot_at(stay.last.place) + 1))
  days_late = migration.days_late(year)
  if (migration.usual_first, days_late) is (some(usual), some(days)) {
    paint_bar(pen, slot_at(usual), days, lane)
  }

  has_left = stay.last.is_sure and year < migration.this_year
  if has_left { paint_dot(pen, to, lane, none) } else { paint_arrowhead(pen, to, 1.0, lane) }
  if stay.first.is_sure {
    paint_dot(pen, from, lane, days_late)
  } else {
    paint_arrowhead(pen, from, -1.0, lane)
  }
}

// `way` is 1 for clockwise. It stands a little beyond its end, or the dot of a one-day stay would
// hide it, and it keeps clear of the beads.
fn paint_arrowhead(pen: Pen, angle: F64, way: F64, lane: Band) {
  room = lane.between_beads()
  size = min(room.width / 2.0 - 0.8, 6.0)
  step = way * size / room.middle()
  pen.begin_path()
  for (along, out) in [(1.0, -size), (2.4, 0.0), (1.0, size)] {
    point = polar(angle + step * along, room.middle() + out)
    pen.line_to(point.x, point.y)
  }

  stroke(pen, 3.0, night)
  stroke(pen, 1.8, pearl)
}
