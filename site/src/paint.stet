// Paints one frame of the wheel.
import browser
import ./calendar { first_slot_of, month_name, new_year, slot_at }
import ./chart { Chart, Strand }
import ./marks { Feather, Pen, Quill, add_bead, pearl, stroke_line, tint, write_round }
import ./spiral {
  Spiral, inner_radius, middle_angle, outer_radius, polar, start_angle, wheel_radius,
}

pub fn paint_wheel(pen: Pen, pixels: Int, chart: Chart) {
  pen.reset()
  scale = F64(pixels) / (2.0 * wheel_radius)
  pen.scale(scale, scale)
  pen.translate(wheel_radius, wheel_radius)
  paint_months(pen)
  for strand in chart.strands { paint_strand(pen, strand, chart.spiral) }
}

fn paint_months(pen: Pen) {
  for month in 1..=12 {
    first = first_slot_of(month)
    angle = start_angle(first)
    (from, to) = (polar(angle, inner_radius - 12.0), polar(angle, outer_radius + 30.0))
    stroke_line(pen, from, to, 1.0, "rgb(160 180 220 / 0.13)")
    write_round(
      pen,
      month_name(month),
      middle_angle(first + 15),
      outer_radius + 21.0,
      16.0,
      "#8f9bb3",
    )
  }
}

fn paint_strand(pen: Pen, strand: Strand, spiral: Spiral) {
  quill = Quill(pen)
  pen.begin_path()
  for day in strand.days {
    (angle, radius) = (middle_angle(slot_at(day.place)), spiral.radius_at(day.place))
    match day.reading {
      :no_such_day | :unwatched => {}
      :zero => add_bead(pen, angle, radius)
      :seen(count) => {
        length = spiral.pitch() * 0.88 * (F64(count) / F64(strand.bird.record)).sqrt()
        quill.draw(Feather { angle, radius, length }, tint(strand.bird.hue, 55.0), true)
      }
    }
  }

  pen.fill_style = pearl
  pen.fill()
}
