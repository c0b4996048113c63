// Paints one piece of glass around the pen's origin.
import browser
import random
import ../rules/glass { Glass }
import ../vector { Vector }
import ./color { color_of }
import ./drawing { Pen, apart, fill, pen_of, spare_canvas, stroke, trace_circle, trace_outline }

// The daylight behind a piece. All of these are painted before any glass, which then tints them.
pub fn paint_backlight(pen: Pen, glass: Glass) {
  trace_outline(pen, glass.outline)
  fill(pen, "white")
}

// The pen has been turned by `angle`, which the highlight undoes so as to stay on the upper left.
pub fn paint_glass(pen: Pen, glass: Glass, angle: F64, frost: CanvasPattern) {
  trace_outline(pen, glass.outline)
  pen.global_composite_operation = :multiply
  fill(pen, color_of(glass.absorbs()))
  stroke(pen, "rgb(90 110 115 / 0.4)", 1.6)
  pen.clip()

  // Light takes a longer way through the rounded edge.
  for width in [22.0, 15.0, 9.0, 4.0] {
    stroke(pen, color_of(glass.tint.per_depth, strength: 0.13), width)
  }

  pen.global_composite_operation = :source_over
  pen.fill_style = frost
  pen.fill()
  paint_inner_glow(pen, glass, angle)
  for depth in [4.0, 6.5, 10.0] {
    paint_highlight(pen, glass, Vector.polar(depth, 1.0 - angle), 0.2)
  }
}

// Light that enters on one side gathers inside the other, as it does in a lens.
fn paint_inner_glow(pen: Pen, glass: Glass, angle: F64) {
  apart(pen, () => {
    shift = Vector.polar(-11.0, 1.0 - angle)
    pen.translate(shift.x, shift.y)
    trace_outline(pen, glass.outline)
    for width in [18.0, 12.0, 7.0, 3.0] { stroke(pen, "rgb(255 255 240 / 0.07)", width) }
  })
}

// Lightens the crescent that's left uncovered when the outline is shifted.
fn paint_highlight(pen: Pen, glass: Glass, shift: Vector, opacity: F64) {
  apart(pen, () => {
    pen.translate(shift.x, shift.y)
    trace_outline(pen, glass.outline)
    pen.rect(-400, -400, 800, 800)
    pen.fill_style = "rgb(255 255 255 / {opacity})"
    pen.fill(fill_rule: :evenodd)
  })
}

// The tiny pits that years in the surf leave on glass.
pub fn frost_pattern(pen: Pen) -> CanvasPattern {
  tile = spare_canvas(160, 160)
  tile_pen = pen_of(tile)
  var rng = random.new(3)
  for _ in 0..2200 {
    trace_circle(
      tile_pen,
      Vector { x: rng.float(), y: rng.float() } * 160.0,
      0.4 + 1.1 * rng.float().powi(3),
    )
    fill(tile_pen, if rng.chance(0.75) { "rgb(255 255 255 / 0.13)" } else { "rgb(0 0 0 / 0.06)" })
  }

  pen.create_pattern(tile, "repeat") else panic("the tile has been painted")
}
