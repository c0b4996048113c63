// The view through the window. It's hazy, so that it doesn't compete with the glass.
import browser
import random { Rng }
import ../stage { sill_top }
import ../vector { Vector }
import ./drawing { Pen, apart, far, fill, fill_band, stroke, trace_circle }

const horizon = 150.0

pub fn paint_seascape(pen: Pen, edit rng: Rng) {
  fill_band(pen, -far, -399.0, ["#9cc8e0", "#9cc8e0"])
  fill_band(pen, -400.0, horizon + 1.0, ["#9cc8e0", "#cbe3ea", "#fdeed3"])
  for (x, y) in [(-330.0, -210.0), (320.0, -90.0), (-350.0, 10.0), (210.0, -290.0)] {
    paint_cloud(pen, Vector { x, y }, edit rng)
  }

  paint_headland(pen, -190.0, -560.0, 62.0, "#b5c9c6")
  paint_headland(pen, -290.0, -560.0, 40.0, "#93b0a8")
  paint_headland(pen, 310.0, 560.0, 44.0, "#b5c9c6")
  fill_band(pen, horizon, sill_top, ["#b4d6d9", "#6fadbd"])
  paint_glitter(pen, edit rng)
  for (x, y) in [(300.0, -215.0), (345.0, -185.0), (-320.0, -105.0)] { paint_gull(pen, x, y) }
}

fn paint_cloud(pen: Pen, middle: Vector, edit rng: Rng) {
  apart(pen, () => {
    pen.translate(middle.x, middle.y)
    pen.scale(1.0, 0.36)
    for _ in 0..40 {
      puff = Vector { x: 42.0 * rng.normal(), y: 18.0 * rng.normal() }
      trace_circle(pen, puff, 16.0 + 28.0 * rng.float())
      fill(pen, "rgb(255 255 255 / 0.07)")
    }
  })
}

fn paint_headland(pen: Pen, tip: F64, inland: F64, height: F64, color: Str) {
  run = inland - tip
  crest = horizon - height
  pen.begin_path()
  pen.move_to(tip, horizon + 1.0)
  pen.bezier_curve_to(tip + run * 0.2, crest, tip + run * 0.5, crest + 16.0, inland, crest - 16.0)
  pen.line_to(inland, horizon + 1.0)
  fill(pen, color)
}

fn paint_glitter(pen: Pen, edit rng: Rng) {
  pen.fill_style = "rgb(255 255 255 / 0.35)"
  for _ in 0..260 {
    nearness = rng.float().powi(2)
    (x, y) = (1000.0 * (rng.float() - 0.5), horizon + 2.0 + nearness * (sill_top - horizon))
    pen.fill_rect(x, y, 6.0 + 30.0 * nearness, 0.7 + nearness)
  }
}

fn paint_gull(pen: Pen, x: F64, y: F64) {
  pen.begin_path()
  pen.move_to(x - 12.0, y - 3.0)
  pen.quadratic_curve_to(x - 5.0, y - 8.0, x, y)
  pen.quadratic_curve_to(x + 5.0, y - 9.0, x + 12.0, y - 6.0)
  stroke(pen, "#6d8794", 1.5)
}
