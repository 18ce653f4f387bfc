// Paints one frame of the wheel.
import browser
import ./calendar { Place, Run, Slot, new_year, slot_at, slots_per_year, whole_year }
import ./chart { Chart, Day }
import ./colors { pearl }
import ./dial { paint_months, paint_rim, paint_season, paint_today, paint_track }
import ./marks { Feather, Pen, Quill, Theme, add_bead, trace_spiral, write_tag }
import ./migration { Migration }
import ./paint_arrivals { paint_firsts_and_lasts, paint_stays }
import ./paint_rings { paint_openings, paint_own_seasons }
import ./plumage { feather_color, feather_size }
import ./pose { Pose, blend }
import ./ring_marks { paint_closed_ring }
import ./rings { Band, perch, ring_of }
import ./spiral { Point, Spiral, middle_angle, wheel_radius }

const longest_feather = 64.0

// Which view is painted. Spiral and Rings are one picture, which the pose fans out. Arrivals'
// migrations are by species, and a year-round one has none.
pub type Scene = spiral_or_rings | arrivals(today: Slot, migrations: Map<Text, Migration>)

// `lit` is the index of the species that flashes, which is painted over the others.
pub data Frame {
  pen: Pen,
  undercoat: HTMLCanvasElement,
  chart: read Chart,
  lit: Int,
  pose: read Pose,
  theme: Theme,
}

// This and the next two functions list each view's layers, from the back to the front.
pub fn paint_wheel(frame: Frame, scene: Scene) {
  begin_picture(frame.pen)
  frame.paint_dial()
  match scene {
    :spiral_or_rings => frame.paint_spiral_or_rings()
    :arrivals(today, migrations) => frame.paint_arrivals(today, migrations)
  }

  frame.paint_zeros()
}

fn Frame.paint_spiral_or_rings(self) {
  for index, strand in @chart.strands {
    paint_season(@pen, strand.bird, @pose.glow(index) * (1.0 - @pose.fan / 2.0))
    @in_open_ring(index, ring => paint_own_seasons(@pen, strand, ring))
    @paint_closed(index, strand.bird.season.run)
  }

  @paint_all_feathers()
  if @chart.strands.get(@lit) is some(strand) {
    @in_open_ring(@lit, ring => paint_openings(@pen, strand, ring))
  }
}

fn Frame.paint_arrivals(self, today: Slot, migrations: Map<Text, Migration>) {
  faded(@pen, @pose.fan, () => paint_today(@pen, today))
  for index, strand in @chart.strands {
    migration: read Migration? = migrations.get(strand.bird.name)
    @in_open_ring(index, ring => paint_stays(@pen, strand, migration, ring))
    @paint_closed(index, if migration is none { whole_year } else { strand.bird.season.run })
  }

  @paint_all_feathers()
  if @chart.strands.get(@lit) is some(strand) {
    migration: read Migration? = migrations.get(strand.bird.name)
    @in_open_ring(@lit, ring => paint_firsts_and_lasts(@pen, strand, migration, ring))
  }
}

fn Frame.paint_dial(self) {
  paint_months(@pen)
  paint_rim(@pen, @chart, @pose)
  faded(@pen, 1.0 - @pose.fan, () => paint_track(@pen, @chart.spiral))
}

// What's painted here shows as far as the spiral has fanned out, and this species is lit.
fn Frame.in_open_ring(self, index: Int, paint: fn(Band)) {
  faded(@pen, @pose.fan * @pose.glow(index), () => paint(ring_of(index, @pose)))
}

// The closed ring fades as its species is lit.
fn Frame.paint_closed(self, index: Int, run: Run) {
  faded(@pen, @pose.fan * (1.0 - @pose.glow(index)), () => {
    bird = @chart.strands[index].bird
    paint_closed_ring(@pen, bird, run, ring_of(index, @pose), @pose.toward, @theme)
  })
}

// The years' tags go over the feathers, and fade with the spiral if there's a bird to fan out.
fn Frame.paint_all_feathers(self) {
  faded(@pen, 1.0 - @pose.fan, () => lay_undercoat(@pen, @undercoat, @chart.spiral, @pose))
  for index in 0..@chart.strands.size {
    if index != @lit and @pose.glow(index) > 0.05 { paint_feathers(@pen, @chart, index, @pose) }
  }

  if @lit < @chart.strands.size {
    paint_feathers(@pen, @chart, @lit, @pose)
    faded(@pen, 1.0 - @pose.fan, () => paint_years(@pen, @chart.spiral))
  } else {
    paint_years(@pen, @chart.spiral)
  }
}

fn Frame.paint_zeros(self) {
  (spiral, color) = (@chart.spiral, @theme.bead_color)
  strand = @chart.strands.get(@lit)
    else return paint_beads(@pen, @chart.bare_days, color, place => spiral.radius_at(place))
  ring = ring_of(@lit, @pose)
  @pen.global_alpha = blend(1.0, @theme.ring_bead_opacity, @pose.fan)
  days = wound_days(strand.days, @pose)
  paint_beads(@pen, days, color, place => perch(place, strand, spiral, ring, @pose.fan)?.inner)
}

// Every feather on the spiral, unlit. Painting this once leaves each frame only those that flash.
pub fn paint_undercoat(pen: Pen, chart: Chart) {
  begin_picture(pen)
  unlit = Pose { glows: List.filled(chart.strands.size, 0.0), wound: 1.0 }
  for index in 0..chart.strands.size { paint_feathers(pen, chart, index, unlit) }
}

fn begin_picture(pen: Pen) {
  pen.reset()
  scale = F64(pen.canvas.width) / (2.0 * wheel_radius)
  pen.scale(scale, scale)
  pen.translate(wheel_radius, wheel_radius)
}

fn lay_undercoat(pen: Pen, undercoat: HTMLCanvasElement, spiral: Spiral, pose: Pose) {
  pen.save()
  if pose.wound < 1.0 {
    // All that has been wound lies inside the turn that comes next.
    tip = blend(F64(spiral.start()), F64(spiral.end()), pose.wound).to_int_clamped()
    trace_spiral(pen, spiral, tip, tip + slots_per_year)
    pen.clip()
  }

  pen.draw_image(undercoat, -wheel_radius, -wheel_radius, 2.0 * wheel_radius, 2.0 * wheel_radius)
  pen.restore()
}

fn faded(pen: Pen, opacity: F64, paint: fn()) {
  if opacity == 0.0 { return }
  pen.global_alpha = opacity
  paint()
  pen.global_alpha = 1
}

fn wound_days(days: [Day], pose: Pose) -> [Day] {
  days[..(F64(days.size) * pose.wound).to_int_clamped(0, days.size)]
}

fn paint_feathers(pen: Pen, chart: Chart, index: Int, pose: Pose) {
  (quill, ring, glow) = (Quill(pen), ring_of(index, pose), pose.glow(index))
  strand = chart.strands[index]

  // The feathers of a closed ring fold away.
  unfolded = blend(1.0, glow, pose.fan)
  if unfolded == 0.0 { return }
  for day in wound_days(strand.days, pose) {
    :seen(count) = day.reading else continue
    band = perch(day.place, strand, chart.spiral, ring, pose.fan) else continue
    longest = min(band.width * 0.9, longest_feather) * unfolded
    feather = Feather {
      angle: middle_angle(slot_at(day.place)),
      radius: band.inner,
      length: longest * feather_size(count, strand.bird.record),
    }

    color = feather_color(strand.bird.hue, glow, feather, day.place, pose.toward)
    quill.draw(feather, color, glow > 0.5)
  }
}

// A bead is a count of zero. A day without watching gets neither a bead nor a feather. The beads
// are painted last, so that nothing can cover one.
fn paint_beads(pen: Pen, days: [Day], color: Str, radius_at: fn(Place) -> F64?) {
  pixel = 2.0 * wheel_radius / F64(pen.canvas.width)
  pen.begin_path()
  for day in days {
    if day.reading is not :zero { continue }
    add_bead(pen, middle_angle(slot_at(day.place)), radius_at(day.place) else continue, pixel)
  }

  pen.fill_style = color
  pen.fill()
}

fn paint_years(pen: Pen, spiral: Spiral) {
  for year in spiral.first_year..=spiral.last_year {
    radius = spiral.radius_at(new_year(year)) + min(spiral.pitch() / 2.0, 16.0)
    write_tag(pen, "{year}", Point { x: 20.0, y: -radius }, pearl)
  }
}
