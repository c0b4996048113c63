// What can be open in the window.
import ./rules/light { Piece, Pose }
import ./rules/sketch { Sketch }
import ./studio/sketchbook { PageNumber, sketch_on }

// A page of the sketchbook, or the player's draft with that page's glass.
pub type Sheet = page(PageNumber) | draft(PageNumber)

// The page whose glass it has.
pub fn Sheet.handful(self) -> PageNumber {
  match self {
    :page(number) | :draft(number) => number
  }
}

pub fn Sheet.sketch(self) -> Sketch {
  match self {
    :page(number) => sketch_on(number)
    :draft(number) => blank(sketch_on(number))
  }
}

// A draft is played on a blank sketch, which has no spots to match and no places to slip into.
fn blank(sketch: Sketch) -> Sketch {
  claim result.spots.is_empty() and every piece in result.pieces { not piece.is_hung() }
  claim result.pieces.size == sketch.pieces.size
  claim every i, piece in sketch.pieces { result.pieces[i].glass == piece.glass }

  Sketch("Your draft", sketch.pieces.map(piece => Piece { glass: piece.glass, pose: Pose {} }), [])
}
