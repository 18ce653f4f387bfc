// Paints the seasons as rings. A closed ring is only a season, and says nothing of single days.
import browser
import math { tau }
import ./arrivals { Visit }
import ./calendar { Run, slot_at, whole_year }
import ./chart { Strand }
import ./flock { Bird }
import ./marks {
  Pen, night, pearl, stroke, stroke_line, stroke_run, tint, trace_run, write_along, write_round,
}
import ./plumage { sheen_color }
import ./rings { Band }
import ./spiral { Point, polar, start_angle }

const early_color = "#8fe3ff"
const late_color = "#ffd479"

pub fn paint_closed_ring(pen: Pen, bird: Bird, ring: Band, toward: Point) {
  sheen = pen.create_conic_gradient(0, 0, 0)
  for stop in 0..=60 {
    part = F64(stop) / 60.0
    sheen.add_color_stop(part, sheen_color(bird.hue, 0.9, part * tau * 5.0 - toward.x * 0.014))
  }

  trace_run(pen, bird.season.run, ring.middle())
  pen.line_width = min(ring.width * 0.8, 20.0)
  pen.stroke_style = sheen
  pen.stroke()
  stroke_run(pen, whole_year, ring.middle(), 1.0, tint(bird.hue, 60.0, opacity: 0.22))
  write_along(pen, bird.name, bird.season.run, ring.middle(), 12.0, night)
}

// This goes behind the feathers.
pub fn paint_lanes(pen: Pen, strand: Strand, ring: Band) {
  for index, visit in strand.lanes {
    season = visit.season else continue
    lane = ring.lane(index, strand.lanes.size)
    stroke_run(pen, season.run, lane.middle(), lane.width * 0.86, tint(strand.bird.hue, 20.0))
  }
}

// A dashed line marks the usual opening, and a bar joins each year's opening to it.
pub fn paint_arrivals(pen: Pen, strand: Strand, ring: Band) {
  for index, visit in strand.lanes {
    lane = ring.lane(index, strand.lanes.size)
    room = lane.between_beads()
    paint_arrival(pen, visit, strand.bird, lane)
    angle = start_angle(strand.bird.usual_opening() else continue)
    pen.set_line_dash([4, 3])
    stroke_line(pen, polar(angle, room.inner), polar(angle, room.outer()), 1.4, "white")
    pen.set_line_dash(List<F64>())
  }
}

fn paint_arrival(pen: Pen, visit: Visit, bird: Bird, lane: Band) {
  usual = bird.season.run
  radius = lane.between_beads().middle()
  delay = visit.timing.days_late()
  color = match visit.timing {
    :early(_) => early_color
    :late(_) => late_color
    else => pearl
  }

  // The words go opposite the season, where there are fewest feathers.
  opposite = start_angle(usual.first + usual.length / 2) + tau / 2.0
  words = "{visit.name(usual)} · {visit.timing.label()}"
  write_round(pen, words, opposite, radius, min(lane.width * 0.6, 17.0), color)

  (some(days), some(usual_opening)) = (delay, bird.usual_opening()) else return
  if days != 0 {
    between = Run { first: slot_at(usual_opening + min(days, 0)), length: days.abs() }
    stroke_run(pen, between, radius, 6.0, night)
    stroke_run(pen, between, radius, 3.0, color)
  }

  opening = polar(start_angle(usual_opening + days), radius)
  pen.begin_path()
  pen.arc(opening.x, opening.y, min(lane.width * 0.3, 7.0), 0, tau)
  pen.fill_style = color
  pen.fill()
  stroke(pen, 1.5, night)
}
