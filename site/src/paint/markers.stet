// What's drawn over the glass: the sketch's spots, a hint, and the knob that turns a piece.
import browser
import ../knob { Knob }
import ../rules/game { Game }
import ../rules/light { Piece }
import ../stage { edge_of }
import ../vector { Vector }
import ./color { color_of }
import ./drawing { Pen, apart, fill, ink, paint_number, stroke, trace_circle, trace_polygon }

pub const teal = "#17707a"

// Each ring has the shade that its spot asks for, and the shade that it has shows in the middle.
pub fn paint_markers(pen: Pen, game: Game) {
  for i, spot in game.sketch.spots {
    middle = Vector.at(spot.at)
    if spot.mismatch(game.pieces) == 0 {
      paint_tick(pen, middle)
    } else {
      trace_circle(pen, middle, 11.0)
      stroke(pen, "rgb(255 255 255 / 0.85)", 12.0)
      stroke(pen, ink, 9.5)
      stroke(pen, color_of(spot.wanted), 8.0)
      paint_number(pen, i + 1, middle + Vector { x: 18.0, y: -18.0 }, 11.0)
    }
  }
}

fn paint_tick(pen: Pen, middle: Vector) {
  trace_line(pen, middle, [(-7.0, -5.0), (0.0, 2.0), (11.0, -12.0)])
  stroke(pen, ink, 7.0)
  stroke(pen, "white", 4.0)
}

pub fn paint_ghost(pen: Pen, piece: Piece) {
  apart(pen, () => {
    trace_polygon(pen, edge_of(piece))
    fill(pen, "rgb(38 56 61 / 0.08)")
    pen.set_line_dash([0.1, 8.0])
    stroke(pen, ink, 3.5)
  })
}

// A disc with an arrow that goes round it. It's drawn in units of its own, which are scaled so that
// the outside of its white rim is at the knob's radius.
pub fn paint_knob(pen: Pen, knob: Knob) {
  (disc_radius, rim_width) = (17.0, 2.0)
  scale = knob.radius / (disc_radius + rim_width / 2.0)
  pen.translate(knob.middle.x, knob.middle.y)
  pen.scale(scale, scale)
  trace_circle(pen, Vector {}, disc_radius)
  fill(pen, teal)
  stroke(pen, "white", rim_width)
  pen.begin_path()
  pen.arc(0, 0, 8.0, 0.6, 5.8)
  stroke(pen, "white", 2.4)
  trace_line(pen, Vector {}, [(8.0, -9.0), (8.0, -3.0), (2.0, -3.0)])
  stroke(pen, "white", 2.4)
}

fn trace_line(pen: Pen, origin: Vector, offsets: [(F64, F64)]) {
  pen.begin_path()
  for (x, y) in offsets { pen.line_to(origin.x + x, origin.y + y) }
}
