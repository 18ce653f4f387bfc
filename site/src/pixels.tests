// Reads the wheel's canvas, at a slot and a radius where the wheel's own is 500. The colors are
// written out here, so that a slip in the painter's isn't shared.
import test_tabs { BrowserTab, TestColor, css, wait }
import ./driving { on_wheel }

// With three pixels to the point, even a bead has one that's all its own.
pub fn sharp(tab: BrowserTab) -> BrowserTab {
  tab.resize(1280, 800, pixel_ratio: 3.0)
  wait(3s)
  expect tab.attribute(css("#wheel"), "width") == "2388"
  tab
}

pub fn color_at(tab: BrowserTab, slot: Int, radius: F64) -> TestColor {
  at = on_wheel(tab, slot, radius)
  tab.color_at(css("#wheel"), at.x, at.y)
}

// A word for what has been painted there.
pub fn mark_at(tab: BrowserTab, slot: Int, radius: F64) -> Text {
  TestColor { r, g, b, a } = color_at(tab, slot, radius)
  if a < 128 { return "none" }
  if max(r, max(g, b)) < 190 { return "dim" }
  if (r - 207).abs() < 20 and (g - 216).abs() < 20 and (b - 230).abs() < 20 { return "bead" }
  if (r, g, b) == (143, 227, 255) { return "early" }
  if (r, g, b) == (255, 212, 121) { return "late" }
  if g > b { "green" } else { "violet" }
}

// Whether the dashed line runs between this slot and the one before it.
pub fn has_dash(tab: BrowserTab, slot: Int, radius: F64) -> Bool {
  (before, after) = (on_wheel(tab, slot - 1, radius), on_wheel(tab, slot, radius))
  found = tab.color_at(css("#wheel"), (before.x + after.x) / 2.0, (before.y + after.y) / 2.0)
  min(found.g, found.a) > 200
}

pub fn is_pale(tab: BrowserTab, slot: Int, radius: F64) -> Bool {
  found = color_at(tab, slot, radius)
  min(min(found.r, found.g), min(found.b, found.a)) > 110 and found.g > 190
}

pub fn is_shaded(tab: BrowserTab, slot: Int, radius: F64) -> Bool {
  color_at(tab, slot, radius).a > 0
}
