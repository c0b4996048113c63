// The sun comes out for a finished hanging, and throws its colors across the table.
import browser
import math { tau }
import random
import ../rules/light { Piece }
import ../stage { Stage, bottom, edge_of, table_top }
import ../vector { Vector }
import ./color { color_of }
import ./drawing {
  Pen, apart, far, fill, fill_blend, pen_of, spare_canvas, stroke, trace_circle, trace_polygon,
}

// The pool of light is painted small and then enlarged, which softens its edges.
const pool_scale = 0.4
const pool_width = 1100.0
const pool_depth = bottom - table_top + 60.0

pub fn pool_canvas() -> HTMLCanvasElement {
  spare_canvas(
    (pool_width * pool_scale).to_int_clamped(),
    (pool_depth * pool_scale).to_int_clamped(),
  )
}

// The rest of the room seems darker and warmer beside the sunlit hoop.
pub fn paint_glow(pen: Pen) {
  glow = pen.create_radial_gradient(0, 0, 270, 0, 0, 720)
  glow.add_color_stop(0.0, "rgb(255 238 185 / 0.7)")
  glow.add_color_stop(0.15, "rgb(255 205 120 / 0.2)")
  glow.add_color_stop(0.35, "rgb(60 30 10 / 0.2)")
  glow.add_color_stop(1.0, "rgb(14 10 16 / 0.6)")
  pen.fill_style = glow
  pen.fill_rect(-far, -far, 2.0 * far, 2.0 * far)
}

// `sway` is how far the hoop has swung to the right.
pub fn paint_thrown_light(
  pen: Pen,
  pool: HTMLCanvasElement,
  pieces: [Piece],
  stage: Stage,
  sway: F64,
) {
  paint_pool(pen_of(pool), pieces, stage, sway)
  soften(pool)

  // Dodging brightens the wood and keeps its grain, and screening adds the color of the light.
  sunshine = pen.global_alpha
  for (mode, strength) in [
    (GlobalCompositeOperation.color_dodge, 0.3),
    (GlobalCompositeOperation.screen, 0.85),
  ] {
    pen.global_composite_operation = mode
    pen.global_alpha = sunshine * strength
    pen.draw_image(pool, -pool_width / 2.0, table_top, pool_width, pool_depth)
  }

  for piece in pieces { paint_beam(pen, piece, stage, sway) }
}

fn paint_pool(pen: Pen, pieces: [Piece], stage: Stage, sway: F64) {
  pen.set_transform(
    pool_scale,
    0,
    0,
    pool_scale,
    pool_scale * pool_width / 2.0,
    -pool_scale * table_top,
  )
  pen.clear_rect(-far, -far, 2.0 * far, 2.0 * far)
  pen.global_composite_operation = :source_over
  rim = List.filled_by(60, i => Vector.polar(278.0, tau * F64(i) / 60.0))
  trace_polygon(pen, rim.map(point => stage.thrown(point, sway)))
  fill(pen, "rgb(255 220 160 / 0.2)")
  stroke(pen, "rgb(255 220 160 / 0.05)", 14.0)

  patches = pieces.map(piece => edge_of(piece).map(point => stage.thrown(point, sway)))
  for patch in patches {
    trace_polygon(pen, patch)
    for width in [18.0, 11.0, 5.0] { stroke(pen, "rgb(255 255 255 / 0.12)", width) }
    fill(pen, "#ddd9d2")
  }

  pen.global_composite_operation = :multiply
  for i, patch in patches {
    trace_polygon(pen, patch)
    fill(pen, color_of(pieces[i].glass.absorbs(), strength: 1.45))
    stroke(pen, color_of(pieces[i].glass.absorbs(), alpha: 0.2), 14.0)
  }
}

// Lets each patch bleed into its surroundings. A browser without filters only brightens them.
fn soften(pool: HTMLCanvasElement) {
  pen = pen_of(pool)
  apart(pen, () => {
    pen.reset_transform()
    pen.filter = "blur(1.2px)"
    pen.global_composite_operation = :copy_value
    pen.draw_image(pool, 0, 0)
    pen.filter = "blur(8px) saturate(2)"
    pen.global_composite_operation = :lighter
    pen.global_alpha = 0.25
    pen.draw_image(pool, 0, 0)
  })
}

// A faint shaft of color joins a piece to its patch on the table.
fn paint_beam(pen: Pen, piece: Piece, stage: Stage, sway: F64) {
  edge = edge_of(piece)
  left = edge.min_by(point => point.x) else return
  right = edge.max_by(point => point.x) else return
  landing = stage.thrown(left, sway)
  trace_polygon(pen, [left, right, stage.thrown(right, sway), landing])
  (clear, tinted) =
    (color_of(piece.glass.absorbs(), alpha: 0.0), color_of(piece.glass.absorbs(), alpha: 0.14))
  fill_blend(pen, Vector { y: left.y }, Vector { y: landing.y }, [clear, clear, tinted, clear])
}

// Specks of dust drift through the sunbeam.
pub fn paint_motes(pen: Pen, seconds: F64) {
  var rng = random.new(5)
  for _ in 0..70 {
    home = Vector { x: 210.0 * rng.normal(), y: 340.0 + 110.0 * rng.normal() }
    phase = tau * rng.float() + seconds * (0.15 + 0.3 * rng.float())
    trace_circle(pen, home + Vector.polar(34.0, phase), 0.7 + 1.3 * rng.float())
    fill(pen, "rgb(255 244 214 / {0.35 + 0.35 * (5.0 * phase).sin()})")
  }
}
