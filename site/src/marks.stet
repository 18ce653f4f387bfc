// The small things that the wheel is painted with: feathers, beads, arcs and words.
import browser
import math { tau }
import ./calendar { Place, Run, slot_at }
import ./colors { night, pearl }
import ./spiral { Point, Spiral, day_angle, polar, start_angle, wheel_radius }

pub type Pen = CanvasRenderingContext2D

// On a small wheel a bead covers only part of a pixel, so for high contrast it needs all its light.
pub table Theme | bead_color: Str | ring_bead_opacity: F64 {
  ordinary      | pearl           | 0.6
  high_contrast | "white"         | 1.0
}

// One unit long and about as wide, with its quill at the origin and its tip along the x axis.
pub const feather_outline =
  "M0 0C.3 -.04 .42 -.52 .74 -.46C.92 -.4 1 -.06 1 .2C.9 .5 .76 .56 .62 .5C.4 .4 .3 .08 0 0Z"

pub const shaft_outline = "M0 0Q.55 -.04 .93 .16Q.55 .1 0 0Z"

pub data Feather { angle: F64, radius: F64, length: F64 }

pub type Quill { pen: Pen, vane: Path2D, shaft: Path2D }

pub fn Quill.new(pen: Pen) -> Quill {
  Quill { pen, vane: Path2D(feather_outline), shaft: Path2D(shaft_outline) }
}

// A feather points outward, and is narrow at its quill so that it hides no other day's bead or gap.
pub fn Quill.draw(self, feather: Feather, color: Str, has_shaft: Bool) {
  root = polar(feather.angle, feather.radius)
  @pen.save()
  @pen.translate(root.x, root.y)
  @pen.rotate(feather.angle - tau / 4.0)
  @pen.scale(feather.length, min(1.6 + feather.length * 0.2, 9.0))
  @pen.fill_style = color
  @pen.fill(@vane)
  if has_shaft {
    @pen.fill_style = "rgb(8 11 20 / 0.45)"
    @pen.fill(@shaft)
  }

  @pen.restore()
}

// A bead that straddles pixels is faint in its own, and spills into the gap beside it. So each is
// pulled this part of the way to its pixel's middle. All the way would make a row of them uneven.
const bead_pull = 0.3

fn pulled(along: F64, pixel: F64) -> F64 {
  to_middle = pixel / 2.0 - (along + wheel_radius).floor_mod(pixel)

  // April 1 and October 1 can lie right between two pixels, and then belong to both.
  if to_middle.abs().is_near(pixel / 2.0, 1e-6) { along } else { along + to_middle * bead_pull }
}

// Adds a bead to the current path. It's always narrower than its day. `pixel` is the width of one.
pub fn add_bead(pen: Pen, angle: F64, radius: F64, pixel: F64) {
  exact = polar(angle, radius)
  center = Point { x: pulled(exact.x, pixel), y: pulled(exact.y, pixel) }
  size = min(radius * day_angle * 0.38, 1.5)
  pen.move_to(center.x + size, center.y)
  pen.arc(center.x, center.y, size, 0, tau)
}

pub fn trace_spiral(pen: Pen, spiral: Spiral, from: Place, to: Place) {
  pen.begin_path()
  for place in from..=to by 3 {
    point = polar(start_angle(slot_at(place)), spiral.radius_at(place))
    pen.line_to(point.x, point.y)
  }
}

pub fn trace_run(pen: Pen, run: Run, radius: F64) {
  from = start_angle(run.first) - tau / 4.0
  pen.begin_path()
  pen.arc(0, 0, radius, from, from + start_angle(run.length))
}

pub fn stroke_run(pen: Pen, run: Run, radius: F64, width: F64, color: Str) {
  trace_run(pen, run, radius)
  stroke(pen, width, color)
}

pub fn stroke_line(pen: Pen, from: Point, to: Point, width: F64, color: Str) {
  pen.begin_path()
  pen.move_to(from.x, from.y)
  pen.line_to(to.x, to.y)
  stroke(pen, width, color)
}

pub fn stroke(pen: Pen, width: F64, color: Str) {
  pen.line_width = width
  pen.stroke_style = color
  pen.stroke()
}

// As a part of the radius. A piece is straight, so a wider one would stray from its circle.
const widest_piece = 0.4

// Words only bend if each letter stands alone, and they run from left to right, as in Latin, Greek,
// Cyrillic and East Asian scripts. Any others are left whole for the browser to lay out.
fn pieces_of(words: Str) -> List<Text> {
  var letters = List<Text>()
  for letter in words.chars {
    if letter is not ' '..='\u{2ff}' | '\u{370}'..='\u{482}' | '\u{2010}'..='\u{2026}'
        | '\u{3041}'..='\u{d7a3}' {
      return [words]
    }

    letters.push("{letter}")
  }

  letters
}

// Writes along a circle, centered on the angle, and never upside down.
pub fn write_round(pen: Pen, words: Str, angle: F64, radius: F64, size: F64, color: Str) {
  set_lettering(pen, size, color)
  way = if angle.cos() < -0.1 { -1.0 } else { 1.0 }
  var along = -pen.measure_text(words).width / 2.0
  for piece in pieces_of(words) {
    width = pen.measure_text(piece).width
    pen.save()
    pen.rotate(angle + way * (along + width / 2.0) / radius)
    pen.translate(0, -radius)
    pen.scale(way, way)
    pen.fill_text(piece, 0, 0, radius * widest_piece)
    pen.restore()
    along += width
  }
}

// Writes as much of a name as fits along a run of days.
pub fn write_along(pen: Pen, name: Str, run: Run, radius: F64, size: F64, color: Str) {
  sweep = start_angle(run.length)
  room = (sweep * radius / (size * 0.56)).to_int_clamped(0, 60)
  if room < 4 { return }
  words = if name.char_count() <= room { "{name}" } else { "{name.first_chars(room - 1)}…" }
  write_round(pen, words, start_angle(run.first) + sweep / 2.0, radius, size, color)
}

// Small words with a dark edge, which can be read over feathers.
pub fn write_tag(pen: Pen, words: Str, center: Point, color: Str) {
  set_lettering(pen, 13.0, color)
  pen.line_join = :round
  pen.line_width = 4
  pen.stroke_style = night
  pen.stroke_text(words, center.x, center.y)
  pen.fill_text(words, center.x, center.y)
}

fn set_lettering(pen: Pen, size: F64, color: Str) {
  pen.font = "500 {size.to_fixed(0)}px -apple-system, 'Segoe UI', Roboto, Arial, sans-serif"
  pen.text_align = :center
  pen.text_baseline = :middle
  pen.fill_style = color
}

pub fn tint(hue: F64, lightness: F64, opacity: F64 = 1.0) -> Text {
  "hsl({hue.to_fixed(0)} 95% {lightness.to_fixed(0)}% / {opacity.to_fixed(2)})"
}
