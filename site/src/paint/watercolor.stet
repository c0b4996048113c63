// Paints a sketch in pencil and watercolor, from the glass that it was made of.
import browser
import math { tau }
import random { Rng }
import ../rules/geometry { radians }
import ../rules/glass { Glass }
import ../rules/light { Spot }
import ../rules/sketch { Sketch, hoop_radius }
import ../vector { Vector }
import ./color { color_of }
import ./drawing {
  Pen, apart, fill, ink, paint_number, pen_of, stroke, trace_circle, trace_outline,
}

const paper_width = 590.0
const pencil = "rgb(70 62 55 / 0.4)"

// The washes of a piece add up to its true shade wherever they all overlap.
const wash_count = 3

pub fn paint_sketch(canvas: HTMLCanvasElement, sketch: Sketch, shows_spots: Bool) {
  pen = pen_of(canvas)
  width = F64(canvas.width)
  pen.fill_style = "#fffefb"
  pen.fill_rect(0, 0, width, width)
  pen.set_transform(width / paper_width, 0, 0, width / paper_width, width / 2.0, width / 2.0)
  pencil_hoop(pen)

  var rng = random.new(1)
  for piece in sketch.pieces {
    place = piece.pose.place else continue
    apart(pen, () => {
      pen.translate(place.x, place.y)
      pen.rotate(radians(piece.pose.turn))
      paint_washes(pen, piece.glass, edit rng)
    })
  }

  paint_grain(pen, edit rng)
  if shows_spots { mark_spots(pen, sketch.spots) }
}

fn pencil_hoop(pen: Pen) {
  for lap in [0.0, 1.0] {
    pen.begin_path()
    pen.ellipse(2.0 * lap, 0, hoop_radius + 6, hoop_radius + 1, 2.0 * lap, lap, lap + 0.96 * tau)
    stroke(pen, pencil, 1.6)
  }
}

fn paint_washes(pen: Pen, glass: Glass, edit rng: Rng) {
  pen.global_composite_operation = :multiply
  for _ in 0..wash_count {
    trace_by_hand(pen, glass, edit rng)
    fill(pen, color_of(glass.absorbs(), strength: 1.0 / F64(wash_count)))

    // Pigment gathers where a wash dries.
    stroke(pen, color_of(glass.absorbs(), strength: 0.2), 3.0)
  }

  trace_by_hand(pen, glass, edit rng)
  stroke(pen, pencil, 1.6)
}

fn trace_by_hand(pen: Pen, glass: Glass, edit rng: Rng) {
  apart(pen, () => {
    pen.translate(7.0 * (rng.float() - 0.5), 7.0 * (rng.float() - 0.5))
    pen.rotate(0.03 * (rng.float() - 0.5))
    trace_outline(pen, glass.outline)
  })
}

// The paper's tooth shows through the paint.
fn paint_grain(pen: Pen, edit rng: Rng) {
  pen.fill_style = "rgb(255 255 255 / 0.07)"
  for _ in 0..7000 {
    (x, y) = (paper_width * (rng.float() - 0.5), paper_width * (rng.float() - 0.5))
    pen.fill_rect(x, y, 2.0 + 7.0 * rng.float(), 2.5)
  }
}

fn mark_spots(pen: Pen, spots: [Spot]) {
  for i, spot in spots {
    trace_circle(pen, Vector.at(spot.at), 11.0)
    stroke(pen, "rgb(255 255 255 / 0.8)", 6.0)
    stroke(pen, ink, 2.5)
    paint_number(pen, i + 1, Vector.at(spot.at) + Vector { x: 20.0, y: -20.0 }, 17.0)
  }
}
