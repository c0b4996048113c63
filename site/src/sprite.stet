// How a piece appears at one moment, as it glides between the table and the hoop.
import math { pi, tau }
import ./rules/geometry { Outline, radians }
import ./rules/light { Piece }
import ./stage { Slot }
import ./vector { Vector }

// `flatness` is 0 for a piece that's upright, and 1 for one that's lying on the table.
pub data Sprite { at: Vector, angle: F64, scale: F64 = 1.0, flatness: F64 = 0.0 }

pub fn Sprite.resting(piece: Piece, slot: Slot) -> Sprite {
  angle = radians(piece.pose.turn)
  if piece.pose.place is some(place) { return Sprite { at: Vector.at(place), angle } }
  Sprite { at: slot.middle, angle, scale: slot.scale_for(piece.glass.outline), flatness: 1.0 }
}

// A piece that's lying down is foreshortened.
pub fn Sprite.height_scale(self) -> F64 { @scale * (1.0 - 0.25 * @flatness) }

// Whether glass of this outline is drawn over the point.
pub fn Sprite.covers(self, outline: Outline, point: Vector) -> Bool {
  gap = point - @at
  upright = Vector { x: gap.x / @scale, y: gap.y / @height_scale() }
  outline.encloses(upright.rotated(-@angle).rounded(), 0)
}

// Where the sprite is after gliding toward `goal` for this long. It turns the short way round.
pub fn Sprite.glided(self, goal: Sprite, seconds: F64) -> Sprite {
  swing = (goal.angle - @angle + pi).floor_mod(tau) - pi
  is_there =
    (goal.at - @at).length() < 0.5 and swing.abs() < 0.005 and (goal.scale - @scale).abs() < 0.005
  if is_there { return goal }

  share = 1.0 - (-22.0 * seconds).exp()
  Sprite {
    at: @at.toward(goal.at, share),
    angle: @angle + swing * share,
    scale: @scale + (goal.scale - @scale) * share,
    flatness: @flatness + (goal.flatness - @flatness) * share,
  }
}

test "a sprite turns the short way round, and comes exactly to rest" {
  goal = Sprite { at: Vector { x: 300.0 }, angle: radians(23) }
  var sprite = Sprite { at: Vector {}, angle: 0.0 }.glided(goal, 0.02)
  expect sprite.angle < 0.0 and 0.0 < sprite.at.x < 300.0
  for _ in 0..20 { sprite = sprite.glided(goal, 0.02) }
  expect sprite == goal
}
