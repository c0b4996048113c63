// What can be open in the window.
import ./rules/light { Piece, Pose }
import ./rules/sketch { Sketch }
import ./studio/picture { Painted }
import ./studio/sketchbook { PageNumber, sketch_on }

// A page of the sketchbook, the player's draft with that page's glass, or one of their own
// sketches.
pub type Sheet = page(PageNumber) | draft(PageNumber) | own(Painted)

pub const first_page = Sheet.page(0)

pub fn own_or_first(painted: Painted?) -> Sheet { painted.map(it => Sheet.own(it)) else first_page }

// The page whose glass it has.
pub fn Sheet.handful(self) -> PageNumber {
  match self {
    :page(number) | :draft(number) => number
    :own(painted) => painted.picture.handful
  }
}

pub fn Sheet.sketch(self) -> Sketch {
  // Whatever is open has just its handful's glass.
  spec given = sketch_on(@handful()).pieces
  claim result.pieces.size == given.size
  claim every i, piece in result.pieces { piece.glass == given[i].glass }
  claim if self is :draft(_) {
    result.spots.is_empty() and every piece in result.pieces { not piece.is_hung() }
  }

  match self {
    :page(number) => sketch_on(number)
    :draft(number) => blank(sketch_on(number))
    :own(painted) => painted.sketch
  }
}

// A draft is played on a blank sketch, which has no spots to match and no places to slip into.
fn blank(sketch: Sketch) -> Sketch {
  Sketch("Your draft", sketch.pieces.map(piece => Piece { glass: piece.glass, pose: Pose {} }), [])
}
