// All that the main canvas shows in one frame. It's only painted again when this changes.
import ./rules/game { Game }
import ./rules/light { Piece }
import ./rules/offer { Offer }
import ./sprite { Sprite }
import ./grip { Grip }
import ./stage { Stage }
import ./vector { Vector }

pub data Scene {
  game: Game,
  grip: Grip?,
  chosen: Int?,
  hovered: Int?,
  advised: Int?,
  offer: Offer?,
  ghost: Piece?,
  is_sunny: Bool,
}

// A finished hanging sways for this many seconds. After that there's nothing more to paint.
const breeze_length = 30.0

// The part of the picture that lags behind the scene, so that nothing jumps. `sunshine` goes from
// 0 to 1, and `sunny_seconds` is how long the sun has been out.
pub data Motion { sprites: List<Sprite>, sunshine: F64 = 0.0, sunny_seconds: F64 = 0.0 }

pub fn Motion.at_rest(scene: Scene, stage: Stage) -> Motion {
  sprites = List.filled_by(scene.game.pieces.size, index => scene.sprite_for(index, stage))
  if scene.is_sunny {
    Motion { sprites, sunshine: 1.0, sunny_seconds: breeze_length }
  } else {
    Motion { sprites }
  }
}

// The sun comes out slowly, and goes in quickly.
pub fn Motion.toward(self, goal: Motion, seconds: F64) -> Motion {
  Motion {
    sprites: List.filled_by(@sprites.size, i => @sprites[i].glided(goal.sprites[i], seconds)),
    sunshine: goal.sunshine.clamp(@sunshine - 4.0 * seconds, @sunshine + 0.7 * seconds),
    sunny_seconds: min(@sunny_seconds + seconds, goal.sunny_seconds),
  }
}

// This dies away from 1 to 0.
pub fn Motion.breeze(self) -> F64 { @sunshine * (1.0 - @sunny_seconds / breeze_length) }
pub fn Motion.sway(self) -> F64 { 9.0 * @breeze() * (1.5 * @sunny_seconds).sin() }

// The hung glass sways with the hoop, and the loose glass lies still.
pub fn Motion.swayed_sprites(self) -> List<Sprite> {
  @sprites.map(it => Sprite { ..it, at: it.at + Vector { x: @sway() * (1.0 - it.flatness) } })
}

fn Scene.sprite_for(self, index: Int, stage: Stage) -> Sprite {
  piece = @game.pieces[index]
  resting = Sprite.resting(piece, stage.slot_for(@game.pieces, index, @is_sunny))

  // Outside the hoop, a piece in hand is drawn small, as a sign that it won't hang there.
  if @grip is some(grip)
      and grip.index == index
      and not piece.is_hung()
      and grip.pose.place is some(place) {
    return Sprite { at: Vector.at(place), angle: resting.angle, scale: 1.3 * resting.scale }
  }

  resting
}
