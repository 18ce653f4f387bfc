// Paints what Rings has on the lit bird's lanes: each year's season, and when that opened.
import browser
import ./calendar
import ./chart { Strand }
import ./flock
import ./marks { Pen, tint }
import ./plumage
import ./ring_marks { paint_bar, paint_dashes, paint_dot, paint_shade, paint_words }
import ./rings { Band }
import ./spiral { start_angle }

// This goes behind the feathers.
pub fn paint_own_seasons(pen: Pen, strand: Strand, ring: Band) {
  for index, visit in strand.lanes {
    season = visit.season else continue
    paint_shade(pen, season.run, ring.lane(index, strand.lanes.size), tint(strand.bird.hue, 20.0))
  }
}

// A dashed line marks the usual opening, and a bar joins each year's opening to it.
pub fn paint_openings(pen: Pen, strand: Strand, ring: Band) {
  season = strand.bird.season.run
  for index, visit in strand.lanes {
    (lane, delay) = (ring.lane(index, strand.lanes.size), visit.timing.days_late())
    paint_words(pen, "{visit.name(season)} · {visit.timing.label()}", season, lane, delay)
    usual = strand.bird.usual_opening() else continue
    if delay is some(days) {
      paint_bar(pen, usual, days, lane)
      paint_dot(pen, start_angle(usual + days), lane, delay)
    }

    paint_dashes(pen, usual, lane)
  }
}
