// How a shade looks on the screen.
import ../rules/glass { Shade }

// Each unit that's absorbed lets this share of the light through. Adding shades therefore
// multiplies their colors, which is just what a canvas's "multiply" mode does.
const passed_per_unit = 0.92

// The color of daylight through this shade, or through a `strength` of it.
pub fn color_of(shade: Shade, strength: F64 = 1.0, alpha: F64 = 1.0) -> Text {
  (red, green, blue) = (
    brightness(shade.red, strength),
    brightness(shade.green, strength),
    brightness(shade.blue, strength),
  )
  "rgb({red} {green} {blue} / {alpha})"
}

pub fn brightness(absorbed: Int, strength: F64 = 1.0) -> Int {
  (255.0 * passed_per_unit.pow(F64(absorbed) * strength)).round().to_int_clamped(0, 255)
}

expect color_of(Shade {}) == "rgb(255 255 255 / 1)"
expect color_of(Shade { red: 8, green: 3, blue: 1 }) == "rgb(131 199 235 / 1)"
