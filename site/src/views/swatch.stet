import ../paint/color { brightness }
import ../rules/glass { Shade }

// A dab of a shade, and how much red, green and blue it absorbs.
pub view Swatch(shade: Shade) {
  <span
    class="swatch"
    data-tip="Absorbs {shade.red} red, {shade.green} green and {shade.blue} blue"
  >
    <i style.background-color="rgb({brightness(shade.red)} {brightness(shade.green)} {brightness(shade.blue)})"></i>
    "{shade.red}·{shade.green}·{shade.blue}"
  </span>
}
