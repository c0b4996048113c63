// For a player who's stuck, this shows where the painter had one piece.
import widgets/toasts
import ./play
import ./rules/hints { hinted_piece }
import ./rules/light { Piece }
import ./sheet { Sheet }

data Hint { sheet: Sheet, index: Int }

var latest: Hint? = none

// The hinted piece as the painter hung it. It shows until the player's own is in that place.
pub live ghost = ghost_for(@latest)

fn ghost_for(given: Hint?) -> Piece? {
  Hint { sheet, index } = try given
  if sheet != play.sheet or play.is_sunny { return none }
  painted = play.game.sketch.pieces[index]
  if painted.is_hung() and painted != play.game.pieces[index] { painted } else { none }
}

// A hint that has done its job doesn't come back when the piece moves again.
task forget_when_done {
  run while @ghost is none and @latest is not none

  @latest = none
}

// A hint is about what's shown, as the advice is, so a piece that's still in hand is let go first.
pub fn give() {
  play.let_go()
  index = hinted_piece(play.game, play.chosen) else return
  play.choose(index)
  @latest = Hint { sheet: play.sheet, index }

  piece = play.game.sketch.pieces[index]
  verdict = if piece.is_hung() { "fits the dotted outline" } else { "isn't in the sketch" }
  toasts.show("The {piece.glass.name()} {verdict}.")
}
