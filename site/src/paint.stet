// Paints one frame of the wheel.
import browser
import ./calendar { Place, Slot, new_year, slot_at, slots_per_year, whole_year }
import ./chart { Chart, Day }
import ./dial { paint_months, paint_rim, paint_season, paint_today, paint_track }
import ./marks { Feather, Pen, Quill, Theme, add_bead, pearl, trace_spiral, write_tag }
import ./migration { Migration }
import ./paint_rings { paint_openings, paint_closed_ring, paint_lanes }
import ./paint_stays { paint_firsts_and_lasts, paint_stays }
import ./plumage { feather_color, feather_size }
import ./pose { Pose, blend }
import ./rings { perch, ring_of }
import ./spiral { Point, Spiral, middle_angle, wheel_radius }

const longest_feather = 64.0

// What Arrivals shows in place of the lit bird's seasons. The migrations are by species, and a
// year-round one has none.
pub data Almanac { today: Slot, migrations: Map<Text, Migration> }

// Every feather on the spiral, unlit. Painting this once leaves each frame only those that flash.
pub fn paint_undercoat(pen: Pen, chart: Chart) {
  begin_picture(pen)
  unlit = Pose { glows: List.filled(chart.strands.size, 0.0), wound: 1.0 }
  for index in 0..chart.strands.size { paint_feathers(pen, chart, index, unlit) }
}

// `lit` is the index of the species that flashes, which is painted over the others.
pub fn paint_wheel(
  pen: Pen,
  undercoat: HTMLCanvasElement,
  chart: Chart,
  lit: Int,
  pose: Pose,
  almanac: Almanac?,
  theme: Theme,
) {
  begin_picture(pen)
  paint_months(pen)
  paint_rim(pen, chart, pose)
  faded(pen, 1.0 - pose.fan, () => paint_track(pen, chart.spiral))
  if almanac is some(it) { faded(pen, pose.fan, () => paint_today(pen, it.today)) }
  paint_seasons(pen, chart, pose, almanac, theme)
  faded(pen, 1.0 - pose.fan, () => lay_undercoat(pen, undercoat, chart.spiral, pose))
  for index in 0..chart.strands.size {
    if index != lit and pose.glow(index) > 0.05 { paint_feathers(pen, chart, index, pose) }
  }

  if lit < chart.strands.size {
    paint_lit(pen, chart, lit, pose, almanac, theme)
  } else {
    paint_years(pen, chart.spiral)
    paint_beads(pen, chart.bare_days, theme.bead_color, place => chart.spiral.radius_at(place))
  }
}

fn begin_picture(pen: Pen) {
  pen.reset()
  scale = F64(pen.canvas.width) / (2.0 * wheel_radius)
  pen.scale(scale, scale)
  pen.translate(wheel_radius, wheel_radius)
}

fn lay_undercoat(pen: Pen, undercoat: HTMLCanvasElement, spiral: Spiral, pose: Pose) {
  pen.save()
  if pose.wound < 1.0 {
    // All that has been wound lies inside the turn that comes next.
    tip = blend(F64(spiral.start()), F64(spiral.end()), pose.wound).to_int_clamped()
    trace_spiral(pen, spiral, tip, tip + slots_per_year)
    pen.clip()
  }

  pen.draw_image(undercoat, -wheel_radius, -wheel_radius, 2.0 * wheel_radius, 2.0 * wheel_radius)
  pen.restore()
}

fn paint_lit(pen: Pen, chart: Chart, lit: Int, pose: Pose, almanac: Almanac?, theme: Theme) {
  strand = chart.strands[lit]
  ring = ring_of(lit, pose)
  paint_feathers(pen, chart, lit, pose)
  faded(pen, 1.0 - pose.fan, () => paint_years(pen, chart.spiral))
  faded(pen, pose.fan * pose.glow(lit), () => match almanac {
    some(it) => paint_firsts_and_lasts(pen, strand, it.migrations.get(strand.bird.name), ring)
    none => paint_openings(pen, strand, ring)
  })

  pen.global_alpha = blend(1.0, theme.ring_bead_opacity, pose.fan)
  days = wound_days(strand.days, pose)
  paint_beads(
    pen,
    days,
    theme.bead_color,
    place => perch(place, strand, chart.spiral, ring, pose.fan)?.inner,
  )
}

fn faded(pen: Pen, opacity: F64, paint: fn()) {
  if opacity == 0.0 { return }
  pen.global_alpha = opacity
  paint()
  pen.global_alpha = 1
}

fn paint_seasons(pen: Pen, chart: Chart, pose: Pose, almanac: Almanac?, theme: Theme) {
  for index, strand in chart.strands {
    (ring, glow) = (ring_of(index, pose), pose.glow(index))
    is_year_round = almanac is some(it) and not it.migrations.has(strand.bird.name)
    run = if is_year_round { whole_year } else { strand.bird.season.run }
    if almanac is none {
      paint_season(pen, strand.bird, glow * (1.0 - pose.fan / 2.0))
    }

    faded(pen, pose.fan * glow, () => match almanac {
      some(it) => paint_stays(pen, strand, it.migrations.get(strand.bird.name), ring)
      none => paint_lanes(pen, strand, ring)
    })

    faded(
      pen,
      pose.fan * (1.0 - glow),
      () => paint_closed_ring(pen, strand.bird, run, ring, pose.toward, theme),
    )
  }
}

fn wound_days(days: [Day], pose: Pose) -> [Day] {
  days[..(F64(days.size) * pose.wound).to_int_clamped(0, days.size)]
}

fn paint_feathers(pen: Pen, chart: Chart, index: Int, pose: Pose) {
  (quill, ring, glow) = (Quill(pen), ring_of(index, pose), pose.glow(index))
  strand = chart.strands[index]

  // The feathers of a closed ring fold away.
  unfolded = blend(1.0, glow, pose.fan)
  if unfolded == 0.0 { return }
  for day in wound_days(strand.days, pose) {
    :seen(count) = day.reading else continue
    band = perch(day.place, strand, chart.spiral, ring, pose.fan) else continue
    longest = min(band.width * 0.9, longest_feather) * unfolded
    feather = Feather {
      angle: middle_angle(slot_at(day.place)),
      radius: band.inner,
      length: longest * feather_size(count, strand.bird.record),
    }

    color = feather_color(strand.bird.hue, glow, feather, day.place, pose.toward)
    quill.draw(feather, color, glow > 0.5)
  }
}

// A bead is a count of zero. A day without watching gets neither a bead nor a feather. The beads
// are painted last, so that nothing can cover one.
fn paint_beads(pen: Pen, days: [Day], color: Str, radius_at: fn(Place) -> F64?) {
  pixel = 2.0 * wheel_radius / F64(pen.canvas.width)
  pen.begin_path()
  for day in days {
    if day.reading is not :zero { continue }
    add_bead(pen, middle_angle(slot_at(day.place)), radius_at(day.place) else continue, pixel)
  }

  pen.fill_style = color
  pen.fill()
}

fn paint_years(pen: Pen, spiral: Spiral) {
  for year in spiral.first_year..=spiral.last_year {
    radius = spiral.radius_at(new_year(year)) + min(spiral.pitch() / 2.0, 16.0)
    write_tag(pen, "{year}", Point { x: 20.0, y: -radius }, pearl)
  }
}
