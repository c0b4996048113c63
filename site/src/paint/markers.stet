// The sketch's spots, as they show in the hoop.
import browser
import ../rules/game { Game }
import ../vector { Vector }
import ./color { color_of }
import ./drawing { Pen, ink, paint_number, stroke, trace_circle }

// Each ring has the shade that its spot asks for, and the shade that it has shows in the middle.
pub fn paint_markers(pen: Pen, game: Game) {
  for i, spot in game.sketch.spots {
    middle = Vector.at(spot.at)
    if spot.mismatch(game.pieces) == 0 {
      paint_tick(pen, middle)
    } else {
      trace_circle(pen, middle, 11.0)
      stroke(pen, "rgb(255 255 255 / 0.85)", 12.0)
      stroke(pen, ink, 9.5)
      stroke(pen, color_of(spot.wanted), 8.0)
      paint_number(pen, i + 1, middle + Vector { x: 18.0, y: -18.0 }, 11.0)
    }
  }
}

fn paint_tick(pen: Pen, middle: Vector) {
  pen.begin_path()
  for (x, y) in [(-7.0, -5.0), (0.0, 2.0), (11.0, -12.0)] {
    pen.line_to(middle.x + x, middle.y + y)
  }

  stroke(pen, ink, 7.0)
  stroke(pen, "white", 4.0)
}
