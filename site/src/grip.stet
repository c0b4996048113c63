// A gesture that's under way. It's kept apart from the game, so abandoning it changes nothing.
import ./knob { Knob }
import ./rules/game { Game }
import ./rules/geometry { Turn, radians, turned }
import ./rules/light { Piece, Pose }
import ./sprite { Sprite }
import ./stage { Stage }
import ./vector { Vector }

// A knob turns its piece by as much as the pointer has gone round the pivot since it was grasped.
pub type Hold = body(offset: Vector) | knob(pivot: Vector, first_angle: F64, first_turn: Turn)

// `pose` is where the piece is being held, which may be outside the hoop.
pub data Grip { pointer: Int, index: Int, pose: Pose, hold: Hold }

// What a press here would take hold of. The chosen piece's knob comes first.
pub fn grip_at(game: Game, chosen: Int?, stage: Stage, at: Vector, pointer: Int) -> Grip? {
  if chosen is some(index) and Hold.on_knob(game.pieces[index], stage, at) is some(hold) {
    return Grip { pointer, index, pose: game.pieces[index].pose, hold }
  }

  index = try piece_at(game, stage, at)
  pose = game.pieces[index].pose
  Grip { pointer, index, pose, hold: Hold.on_body(pose, at) }
}

// A hung piece stays put when it's grasped, and one on the table jumps into the hand.
fn Hold.on_body(pose: Pose, at: Vector) -> Hold {
  :body(pose.place.map(place => Vector.at(place) - at) else Vector {})
}

fn Hold.on_knob(piece: Piece, stage: Stage, at: Vector) -> Hold? {
  pivot = Vector.at(try piece.pose.place)
  if not (try Knob.of(piece, stage)).is_pressed(at, piece) { return none }
  :knob(pivot, (at - pivot).angle(), piece.pose.turn)
}

pub fn Grip.follow(edit self, at: Vector) {
  match @hold {
    :body(offset) => @pose.place = (at + offset).rounded()
    :knob(pivot, first_angle, first_turn) => {
      steps = ((at - pivot).angle() - first_angle) / radians(1)
      @pose.turn = turned(first_turn, steps.round().to_int_clamped())
    }
  }
}

// The piece that someone means by pointing here. Glass is see-through, so that's the smallest one,
// which would otherwise be out of reach wherever a larger one overlaps it. Where there's no glass,
// it's the loose piece whose slot this is.
fn piece_at(game: Game, stage: Stage, at: Vector) -> Int? {
  is_sunny = game.is_sunny()
  var under = List<Int>(), near = List<Int>()
  for index, piece in game.pieces {
    slot = stage.slot_for(game.pieces, index, is_sunny)
    if Sprite.resting(piece, slot).covers(piece.glass.outline, at) { under.push(index) }
    if not piece.is_hung() and slot.has(at) { near.push(index) }
  }

  meant = if under.is_empty() { near } else { under }
  meant.min_by(index => game.pieces[index].glass.outline.area())
}
