// What the page tests do and look at, in the hoop's own coordinates.
import test_tabs { BrowserTab, TestColor, css }

pub fn color_in_sketch(tab: BrowserTab, x: F64, y: F64) -> TestColor {
  width = tab.bounding_box(css(".painting")).width
  tab.color_at(css(".painting"), width * (0.5 + x / 590.0), width * (0.5 + y / 590.0))
}

// The tolerance allows for the grain of the paper or the glass.
pub fn is_about(color: TestColor, red: Int, green: Int, blue: Int, tolerance: Int) -> Bool {
  [color.r - red, color.g - green, color.b - blue].all(gap => gap.abs() <= tolerance)
}
