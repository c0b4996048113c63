// A gesture that's under way. It's kept apart from the game, so abandoning it changes nothing.
import ./rules/light { Piece, Pose }
import ./stage { Slot, Stage }
import ./vector { Vector }

// `pose` is where the piece is being held, which may be outside the hoop.
pub data Grip { pointer: Int, index: Int, pose: Pose, offset: Vector }

// A hung piece stays put when it's grasped, and one on the table jumps into the hand.
pub fn Grip.on_body(pointer: Int, index: Int, pose: Pose, at: Vector) -> Grip {
  offset = pose.place.map(place => Vector.at(place) - at) else Vector {}
  Grip { pointer, index, pose, offset }
}

pub fn Grip.follow(edit self, at: Vector) { @pose.place = (at + @offset).rounded() }

// The piece that someone means by pointing here. Glass is see-through, so that's the smallest one,
// which would otherwise be out of reach wherever a larger one overlaps it.
pub fn piece_at(pieces: [Piece], stage: Stage, at: Vector) -> Int? {
  List
    .filled_by(pieces.size, index => index)
    .filter(index => is_under(pieces[index], stage.slot(index, pieces.size), at))
    .min_by(index => pieces[index].glass.outline.area())
}

fn is_under(piece: Piece, slot: Slot, at: Vector) -> Bool {
  if piece.is_hung() { piece.covers(at.rounded()) } else { slot.has(at) }
}
