// Simple pieces of glass, whose shades are easy to work out by hand.
import ../rules/geometry { Outline, Point, fine }
import ../rules/glass { Glass, Thickness, Tint }
import ../rules/light { Piece, Pose }

pub fn outline_of(corners: [(Int, Int)]) -> Outline {
  Outline { points: corners.map(((x, y)) => Point { x: x * fine, y: y * fine }) }
}

// A square that's 100 wide, hung with its middle at (x, 0).
pub fn square(tint: Tint, x: Int, thickness: Thickness = :thin) -> Piece {
  outline = outline_of([(-50, -50), (50, -50), (50, 50), (-50, 50)])
  Piece {
    glass: Glass { tint, thickness, form: "square", outline },
    pose: Pose { place: Point { x } },
  }
}
