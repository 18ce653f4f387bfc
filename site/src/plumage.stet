// Iridescence. A feather's color depends on how it lies to the light, so it shifts as the wheel
// leans.
import ./marks { Feather }
import ./pose { blend }
import ./spiral { Point }

// `seed` sets each feather a little askew, so that they glitter one by one.
pub fn feather_color(hue: F64, glow: F64, feather: Feather, seed: Int, toward: Point) -> Text {
  askew = (F64(seed) * 0.618034).floor_mod(1.0) - 0.5
  light = toward.x * 0.014 + toward.y * 0.011 + glow * 2.5
  sheen_color(hue, glow, feather.angle * 5.0 + feather.radius * 0.022 + askew * 1.7 - light)
}

// The color is brightest at a phase of 0, and drifts to the hues on either side between flashes.
pub fn sheen_color(hue: F64, glow: F64, phase: F64) -> Text {
  sheen = (1.0 + phase.cos()) / 2.0
  shifted = hue + 19.0 * phase.sin()
  saturation = blend(60.0, 100.0, glow)

  // Blue and violet look darker than other hues, so they get a lift.
  lift = 13.0 * max((shifted - 255.0).to_radians().cos(), 0.0) * (1.0 - sheen / 2.0)
  lightness = blend(
    19.0 + 14.0 * sheen + lift / 2.0,
    46.0 + 16.0 * sheen + 22.0 * sheen.powi(10) + lift,
    glow,
  )
  "hsl({shifted.to_int_clamped()},{saturation.to_int_clamped()}%,{lightness.to_int_clamped()}%)"
}

// As a part of the longest feather, which stands for the species' record. One bird still shows.
pub fn feather_size(count: Int, record: Int) -> F64 {
  0.2 + 0.8 * (F64(count) / F64(record)).sqrt()
}
