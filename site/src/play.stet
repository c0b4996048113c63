// The game that's being played, and every move that can be made in it.
import ./grip { Grip }
import ./rules/game { Game }
import ./studio/sketchbook { sketches }
import ./vector { Vector }

pub var game = Game(sketches[0])
pub var grip: Grip? = none

// The game as it would be if the piece in hand were let go now.
pub live shown = with_grip(@game, @grip)
pub live advice = @shown.advice()

fn with_grip(take moved: Game, held: Grip?) -> Game {
  if held is some(it) { moved.set_pose(it.index, it.pose) }
  moved
}

pub fn grasp(held: Grip) { @grip = held }

pub fn drag_to(at: Vector) {
  if edit @grip is some(held) {
    held.follow(at)
    held.pose = @game.settled(held.index, held.pose)
  }
}

pub fn let_go() {
  @game = @shown
  @grip = none
}

pub fn abandon_grip() { @grip = none }

// The advice is about what's shown, so a piece that's still in hand is let go first.
pub fn follow_advice() {
  let_go()
  if @game.advice() is some(given) { @game.take_down(given.index) }
}
