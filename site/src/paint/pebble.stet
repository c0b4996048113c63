// The look of one piece of glass. It takes many strokes, so it's painted once and then stamped.
import browser
import random
import ../rules/glass { Glass }
import ../stage { tip_of }
import ../vector { Vector }
import ./color { color_of }
import ./drawing { Pen, apart, fill, pen_of, spare_canvas, stroke, trace_circle, trace_outline }

// `body` tints whatever is behind it, and `surface` is the frost and the highlights on top.
pub type Pebble { reach: F64, body: HTMLCanvasElement, surface: HTMLCanvasElement }

// `sharpness` is how many pixels it has for each unit of the room.
pub fn Pebble.new(glass: Glass, sharpness: F64, frost: CanvasPattern) -> Pebble {
  reach = tip_of(glass.outline).length() + 3.0
  Pebble {
    reach,
    body: layer(reach, sharpness, pen => paint_body(pen, glass)),
    surface: layer(reach, sharpness, pen => paint_surface(pen, glass, frost)),
  }
}

pub fn Pebble.stamp(self, pen: Pen) {
  pen.global_composite_operation = :multiply
  pen.draw_image(@body, -@reach, -@reach, 2.0 * @reach, 2.0 * @reach)
  pen.global_composite_operation = :source_over
  pen.draw_image(@surface, -@reach, -@reach, 2.0 * @reach, 2.0 * @reach)
}

pub fn Pebble.canvases(self) -> List<HTMLCanvasElement> { [@body, @surface] }

// The daylight behind a piece. All of these are painted before any glass, which then tints them.
pub fn paint_backlight(pen: Pen, glass: Glass) {
  trace_outline(pen, glass.outline)
  fill(pen, "white")
}

fn layer(reach: F64, sharpness: F64, paint: fn(Pen)) -> HTMLCanvasElement {
  half = (reach * sharpness).ceil().to_int_clamped()
  canvas = spare_canvas(2 * half, 2 * half)
  pen = pen_of(canvas)
  pen.set_transform(F64(half) / reach, 0, 0, F64(half) / reach, half, half)
  paint(pen)
  canvas
}

fn paint_body(pen: Pen, glass: Glass) {
  trace_outline(pen, glass.outline)
  fill(pen, color_of(glass.absorbs()))
  pen.global_composite_operation = :multiply
  stroke(pen, "rgb(90 110 115 / 0.4)", 1.6)
  pen.clip()

  // Light takes a longer way through the rounded edge.
  edge_color = color_of(glass.tint.per_depth, strength: 0.13)
  for width in [22.0, 15.0, 9.0, 4.0] { stroke(pen, edge_color, width) }
}

fn paint_surface(pen: Pen, glass: Glass, frost: CanvasPattern) {
  trace_outline(pen, glass.outline)
  pen.clip()
  pen.fill_style = frost
  pen.fill()

  // Light that enters at the upper left gathers inside the lower right, as it does in a lens.
  trace_shifted(pen, glass, -11.0)
  for width in [18.0, 12.0, 7.0, 3.0] { stroke(pen, "rgb(255 255 240 / 0.07)", width) }

  // The highlight is the crescent that a shifted outline leaves uncovered.
  pen.fill_style = "rgb(255 255 255 / 0.2)"
  for depth in [4.0, 6.5, 10.0] {
    trace_shifted(pen, glass, depth)
    pen.rect(-400, -400, 800, 800)
    pen.fill(fill_rule: :evenodd)
  }
}

// A positive distance shifts the outline down and to the right.
fn trace_shifted(pen: Pen, glass: Glass, distance: F64) {
  apart(pen, () => {
    pen.translate(0.55 * distance, 0.85 * distance)
    trace_outline(pen, glass.outline)
  })
}

// The tiny pits that years in the surf leave on glass.
pub fn frost_pattern(pen: Pen) -> CanvasPattern {
  tile = spare_canvas(160, 160)
  tile_pen = pen_of(tile)
  var rng = random.new(3)
  for _ in 0..2200 {
    trace_circle(
      tile_pen,
      Vector { x: rng.float(), y: rng.float() } * 160.0,
      0.4 + 1.1 * rng.float().powi(3),
    )
    fill(tile_pen, if rng.chance(0.75) { "rgb(255 255 255 / 0.13)" } else { "rgb(0 0 0 / 0.06)" })
  }

  pen.create_pattern(tile, "repeat") else panic("the tile has been painted")
}
