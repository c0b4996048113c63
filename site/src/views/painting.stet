import browser
import ../paint/watercolor { paint_sketch }
import ../rules/sketch { Sketch }

pub view Painting(sketch: Sketch, shows_spots: Bool = false) {
  <canvas
    key={sketch.title}
    class="painting"
    width="590"
    height="590"
    role="img"
    aria-label="A watercolor of {sketch.title}"
    on.mount={paint_sketch(element, sketch, shows_spots)}
  ></canvas>
}
