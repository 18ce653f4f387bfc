// Paints one frame of the wheel.
import browser
import ./calendar { new_year, slot_at }
import ./chart { Chart, Day }
import ./dial { paint_months, paint_rim, paint_season }
import ./marks { Feather, Pen, Quill, add_bead, pearl, write_tag }
import ./plumage { feather_color, feather_size }
import ./pose { Pose }
import ./spiral { Point, middle_angle, wheel_radius }

const longest_feather = 64.0

// `lit` is the index of the species that flashes.
pub fn paint_wheel(pen: Pen, chart: Chart, lit: Int, pose: Pose) {
  pen.reset()
  scale = F64(pen.canvas.width) / (2.0 * wheel_radius)
  pen.scale(scale, scale)
  pen.translate(wheel_radius, wheel_radius)
  paint_months(pen)
  paint_rim(pen, chart, pose)
  for index, strand in chart.strands { paint_season(pen, strand.bird, pose.glow(index)) }
  for index in 0..chart.strands.size {
    if index != lit { paint_feathers(pen, chart, index, pose) }
  }

  if lit < chart.strands.size {
    paint_beads(pen, chart, lit, pose)
    paint_feathers(pen, chart, lit, pose)
  }

  paint_years(pen, chart)
}

fn wound_days(days: [Day], pose: Pose) -> [Day] {
  days[..(F64(days.size) * pose.wound).to_int_clamped(0, days.size)]
}

fn paint_feathers(pen: Pen, chart: Chart, index: Int, pose: Pose) {
  (quill, glow) = (Quill(pen), pose.glow(index))
  strand = chart.strands[index]
  longest = min(chart.spiral.pitch() * 0.9, longest_feather)
  for day in wound_days(strand.days, pose) {
    :seen(count) = day.reading else continue
    feather = Feather {
      angle: middle_angle(slot_at(day.place)),
      radius: chart.spiral.radius_at(day.place),
      length: longest * feather_size(count, strand.bird.record),
    }

    color = feather_color(strand.bird.hue, glow, feather, day.place, pose.toward)
    quill.draw(feather, color, glow > 0.5)
  }
}

// A bead is a count of zero. A day without watching gets neither a bead nor a feather.
fn paint_beads(pen: Pen, chart: Chart, index: Int, pose: Pose) {
  pen.begin_path()
  for day in wound_days(chart.strands[index].days, pose) {
    if day.reading is not :zero { continue }
    add_bead(pen, middle_angle(slot_at(day.place)), chart.spiral.radius_at(day.place))
  }

  pen.fill_style = pearl
  pen.fill()
}

fn paint_years(pen: Pen, chart: Chart) {
  spiral = chart.spiral
  for year in spiral.first_year..=spiral.last_year {
    radius = spiral.radius_at(new_year(year)) + min(spiral.pitch() / 2.0, 16.0)
    write_tag(pen, "{year}", Point { x: 20.0, y: -radius }, pearl)
  }
}
