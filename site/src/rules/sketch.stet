// A sketch is a painting of some hung glass, so it can only ask for shades that the glass makes.
import ./geometry { Point }
import ./light { Piece, Pose, Spot, shade_at }

pub const hoop_radius = 270

// The box is tested first, so that a wild number in a saved game is never squared.
pub fn is_in_hoop(point: Point) -> Bool {
  claim result == (point.x * point.x + point.y * point.y <= hoop_radius * hoop_radius)
  claim never panics

  -hoop_radius <= point.x <= hoop_radius
    and -hoop_radius <= point.y <= hoop_radius
    and point.is_within(hoop_radius)
}

// A piece can only hang with its middle in the hoop. Anywhere else, it goes back to the table.
pub fn allowed(pose: Pose) -> Pose {
  claim result.turn == pose.turn
  claim if pose.place is some(place) and is_in_hoop(place) {
    result == pose
  } else {
    result.place is none
  }

  if pose.place is some(place) and not is_in_hoop(place) { Pose { turn: pose.turn } } else { pose }
}

// A point that's to become a spot.
pub data Mark { name: Text, at: Point }

// `pieces` is the whole handful, as the painter arranged it. Spare pieces stayed on the table.
pub type Sketch {
  pub readonly title: Text,
  pub readonly pieces: List<Piece>,
  pub readonly spots: List<Spot>,
}
  claim every spot in @spots {
    shade_at(@pieces, spot.at) returns _ and spot.wanted == shade_at(@pieces, spot.at)
  }
  claim every piece in @pieces { allowed(piece.pose) == piece.pose }

pub fn Sketch.new(title: Str, arranged: [Piece], marks: [Mark]) -> Sketch {
  claim result.pieces.size == arranged.size and result.spots.size == marks.size
  claim every i, piece in arranged {
    result.pieces[i].glass == piece.glass and result.pieces[i].pose == allowed(piece.pose)
  }

  pieces = arranged.map(piece => Piece { glass: piece.glass, pose: allowed(piece.pose) })
  spots =
    marks.map(mark => Spot { name: mark.name, at: mark.at, wanted: shade_at(pieces, mark.at) })
  Sketch { title, pieces, spots }
}

pub fn Sketch.spare_count(self) -> Int { @pieces.count(piece => not piece.is_hung()) }
