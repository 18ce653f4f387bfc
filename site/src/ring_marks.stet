// The marks that both Rings and Arrivals use: a closed ring, and those of an open ring's lanes.
import browser
import math { tau }
import ./calendar { Run, Slot, slot_at, whole_year }
import ./chart
import ./colors { early_color, late_color, night, pearl }
import ./flock { Bird }
import ./marks {
  Pen, Theme, stroke, stroke_line, stroke_run, tint, trace_run, write_along, write_round,
}
import ./plumage { sheen_color }
import ./rings { Band }
import ./spiral { Point, polar, start_angle }

// A closed ring is only a season, and says nothing of single days.
pub fn paint_closed_ring(pen: Pen, bird: Bird, run: Run, ring: Band, toward: Point, theme: Theme) {
  sheen = pen.create_conic_gradient(0, 0, 0)
  for stop in 0..=60 {
    part = F64(stop) / 60.0
    sheen.add_color_stop(part, sheen_color(bird.hue, 0.9, part * tau * 5.0 - toward.x * 0.014))
  }

  trace_run(pen, run, ring.middle())
  pen.line_width = min(ring.width * 0.8, 20.0)

  // The name is faint where the sheen is deep blue.
  if theme == :high_contrast {
    pen.stroke_style = tint(bird.hue, 76.0)
  } else {
    pen.stroke_style = sheen
  }

  pen.stroke()
  stroke_run(pen, whole_year, ring.middle(), 1.0, tint(bird.hue, 60.0, opacity: 0.22))
  write_along(pen, bird.name, run, ring.middle(), 12.0, night)
}

fn color_of(days_late: Int?) -> Str {
  days = days_late else return pearl
  if days < 0 { early_color } else if days > 0 { late_color } else { pearl }
}

pub fn paint_shade(pen: Pen, run: Run, lane: Band, color: Str) {
  stroke_run(pen, run, lane.middle(), lane.width * 0.86, color)
}

// The words go opposite the season, where there are fewest feathers.
pub fn paint_words(pen: Pen, words: Str, season: Run, lane: Band, days_late: Int?) {
  opposite = start_angle(season.first + season.length / 2) + tau / 2.0
  size = min(lane.width * 0.6, 17.0)
  write_round(pen, words, opposite, lane.between_beads().middle(), size, color_of(days_late))
}

pub fn paint_bar(pen: Pen, usual: Slot, days_late: Int, lane: Band) {
  if days_late == 0 { return }
  radius = lane.between_beads().middle()
  between = Run { first: slot_at(usual + min(days_late, 0)), length: days_late.abs() }
  stroke_run(pen, between, radius, 6.0, night)
  stroke_run(pen, between, radius, 3.0, color_of(days_late))
}

pub fn paint_dot(pen: Pen, angle: F64, lane: Band, days_late: Int?) {
  center = polar(angle, lane.between_beads().middle())
  pen.begin_path()
  pen.arc(center.x, center.y, min(lane.width * 0.3, 7.0), 0, tau)
  pen.fill_style = color_of(days_late)
  pen.fill()
  stroke(pen, 1.5, night)
}

pub fn paint_dashes(pen: Pen, usual: Slot, lane: Band) {
  (angle, room) = (start_angle(usual), lane.between_beads())
  pen.set_line_dash([4, 3])
  stroke_line(pen, polar(angle, room.inner), polar(angle, room.outer()), 1.4, "white")
  pen.set_line_dash(List<F64>())
}
