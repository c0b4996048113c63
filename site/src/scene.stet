// All that the main canvas shows in one frame. It's only painted again when this changes.
import ./rules/game { Game }
import ./sprite { Sprite }
import ./grip { Grip }
import ./stage { Stage }
import ./vector { Vector }

pub data Scene {
  game: Game,
  grip: Grip? = none,
  chosen: Int? = none,
  hovered: Int? = none,
  advised: Int? = none,
}

// The part of the picture that lags behind the scene, so that nothing jumps.
pub data Motion { sprites: List<Sprite> }

pub fn Motion.at_rest(scene: Scene, stage: Stage) -> Motion {
  Motion {
    sprites: List.filled_by(scene.game.pieces.size, index => scene.sprite_for(index, stage)),
  }
}

pub fn Motion.toward(self, goal: Motion, seconds: F64) -> Motion {
  Motion {
    sprites: List.filled_by(@sprites.size, i => @sprites[i].glided(goal.sprites[i], seconds)),
  }
}

fn Scene.sprite_for(self, index: Int, stage: Stage) -> Sprite {
  piece = @game.pieces[index]
  resting = Sprite.resting(piece, stage.slot(index, @game.pieces.size))

  // Outside the hoop, a piece in hand is drawn small, as a sign that it won't hang there.
  if @grip is some(grip)
      and grip.index == index
      and not piece.is_hung()
      and grip.pose.place is some(place) {
    return Sprite { at: Vector.at(place), angle: resting.angle, scale: 1.3 * resting.scale }
  }

  resting
}
