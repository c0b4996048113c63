// What stands in for the sketch and the advice while the player makes a picture.
import ../play
import ../rules/sketch { Sketch }
import ./painting { PinnedSketch }

pub view Drafting() {
  <PinnedSketch sketch={Sketch(play.game.sketch.title, play.game.pieces, [])}/>
}
