// Paints what lies behind and around the feathers: the months, the lit season and the rim.
import browser
import ./calendar { Run, Slot, first_slot_of, month_name, slot_at }
import ./chart { Chart }
import ./flock { Bird }
import ./marks {
  Pen, stroke, stroke_line, stroke_run, tint, trace_run, trace_spiral, write_along, write_round,
}
import ./pose { Pose, blend }
import ./spiral { Spiral, inner_radius, middle_angle, outer_radius, polar, start_angle }

const hub_radius = inner_radius - 12.0
const season_radius = outer_radius + 5.0
const month_radius = outer_radius + 24.0
const rim_radius = outer_radius + 44.0
const name_radius = outer_radius + 63.0

pub fn paint_months(pen: Pen) {
  size = legible(pen, 16.0)
  for month in 1..=12 {
    first = first_slot_of(month)
    angle = start_angle(first)
    stroke_line(pen, polar(angle, hub_radius), polar(angle, month_radius + 8.0), 1.0, "#1e2536")
    write_round(pen, month_name(month), middle_angle(first + 15), month_radius, size, "#8f9bb3")
  }
}

// A faint line, so that a journal with few days still looks like a spiral.
pub fn paint_track(pen: Pen, spiral: Spiral) {
  trace_spiral(pen, spiral, spiral.start(), spiral.end())
  stroke(pen, 1.0, "rgb(160 180 220 / 0.14)")
}

// A wedge of light behind the season, with a bright edge.
pub fn paint_season(pen: Pen, bird: Bird, glow: F64) {
  if glow == 0.0 { return }
  light = pen.create_radial_gradient(0, 0, hub_radius, 0, 0, season_radius)
  light.add_color_stop(0, tint(bird.hue, 55.0, opacity: 0.05 * glow))
  light.add_color_stop(1, tint(bird.hue, 55.0, opacity: 0.2 * glow))
  trace_run(pen, bird.season.run, (hub_radius + season_radius) / 2.0)
  pen.line_width = season_radius - hub_radius
  pen.stroke_style = light
  pen.stroke()
  stroke_run(pen, bird.season.run, season_radius, 4.0, tint(bird.hue, 72.0, opacity: glow))
}

// Each species' name lies in the direction that lights it.
pub fn paint_rim(pen: Pen, chart: Chart, pose: Pose) {
  sectors = chart.sectors else return
  size = legible(pen, 19.0)
  for index, strand in chart.strands {
    (run, glow, hue) = (sectors.run_of(index), pose.glow(index), strand.bird.hue)
    inset = Run { first: slot_at(run.first + 1), length: max(run.length - 2, 1) }
    stroke_run(pen, inset, rim_radius, 1.0, "rgb(160 180 220 / {blend(0.16, 0.5, glow)})")
    color = tint(hue, 76.0, opacity: blend(0.75, 1.0, glow))
    write_along(pen, strand.bird.name, run, name_radius, size, color)
  }
}

// A pointer on the rim, and a tick beside the lanes. The month's name passes between them.
pub fn paint_today(pen: Pen, today: Slot) {
  angle = middle_angle(today)
  stroke_line(
    pen,
    polar(angle, outer_radius + 1.0),
    polar(angle, outer_radius + 13.0),
    3.0,
    "white",
  )
  pen.begin_path()
  for (aside, out) in [(-0.018, 7.0), (0.0, -9.0), (0.018, 7.0)] {
    corner = polar(angle + aside, rim_radius + out)
    pen.line_to(corner.x, corner.y)
  }

  pen.fill_style = "white"
  pen.fill()
}

// On a small wheel, lettering is drawn larger so that it can still be read.
fn legible(pen: Pen, size: F64) -> F64 {
  size * (640.0 / F64(max(pen.canvas.client_width, 1))).clamp(1.0, 1.6)
}
