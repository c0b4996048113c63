// The willow hoop that the glass hangs in.
import browser
import math { tau }
import ../rules/sketch { hoop_radius }
import ../vector { Vector }
import ./drawing { Pen, far, fill, stroke, trace_circle }

const radius = F64(hoop_radius) + 8.0

pub fn paint_hoop(pen: Pen) {
  trace_circle(pen, Vector {}, radius)
  fill(pen, "rgb(255 254 250 / 0.8)")
  stroke(pen, "#5e4630", 12.0)
  for i, color in ["#8a6a47", "#b08d5f", "#cfae7c"] { paint_withy(pen, F64(i) * tau / 3.0, color) }
  paint_twine(pen)
}

// One of the strands that wind around each other.
fn paint_withy(pen: Pen, phase: F64, color: Str) {
  pen.begin_path()
  for degree in 0..=360 by 2 {
    angle = F64(degree).to_radians()
    point = Vector.polar(radius + 5.0 * (11.0 * angle + phase).sin(), angle)
    pen.line_to(point.x, point.y)
  }

  stroke(pen, color, 4.0)
}

fn paint_twine(pen: Pen) {
  pen.begin_path()
  pen.move_to(0, -far)
  for x in [-7.0, 0.0, 7.0] {
    pen.line_to(0, -radius - 26.0)
    pen.line_to(x, -radius + 8.0)
  }

  stroke(pen, "#6f5a3e", 4.5)
  stroke(pen, "#e3d0a8", 2.2)
}
