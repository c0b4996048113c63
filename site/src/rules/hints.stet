// Which piece a hint is about, and why following the hints always finishes the picture.
import ./game { Game, hints_never_run_out }

// It's about the chosen piece if that's misplaced, and otherwise about the first that is.
pub fn hinted_piece(game: Game, chosen: Int?) -> Int? {
  claim (result is none) == game.is_finished()
  claim if result is some(index) { 0 <= index < game.pieces.size and game.is_misplaced(index) }
  claim if result is not none and chosen is some(index) and game.is_misplaced(index) {
    result == chosen
  }

  if game.is_finished() { return none }
  if chosen is some(index) and game.is_misplaced(index) { return index }
  first = game.first_misplaced()
  if first is none {
    proof hints_never_run_out(game)
  }

  first
}

// A player who does as each hint says, and has `choices[n]` chosen when asking for the nth. It
// returns how many hints that took. The page doesn't call this, which is here for its claims.
pub fn follow_every_hint(edit game: Game, choices: [Int?] = []) -> Int {
  // From any hanging, the picture is finished after at most one hint for each piece.
  claim game.sketch == old game.sketch and game.is_finished()
  claim result <= game.pieces.size
  claim terminates

  var followed = 0
  while hinted_piece(game, choices.get(followed) else none) is some(index) {
    invariant game.sketch == old game.sketch
    invariant followed + stray_count(game) <= game.pieces.size
    decreases stray_count(game)

    follow_hint(edit game, index)
    followed += 1
  }

  followed
}

// The player fits the piece to its dotted outline, or takes it down if it isn't in the sketch.
fn follow_hint(edit game: Game, index: Int) {
  require 0 <= index < game.pieces.size and game.is_misplaced(index)
  claim game.sketch == old game.sketch
  claim stray_count(game) == stray_count(old game) - 1

  painted = copy game.sketch.pieces[index].pose
  if painted.place is none { game.take_down(index) } else { game.set_pose(index, painted) }
}

// How many pieces aren't just as the painter had them.
spec fn stray_count(game: Game) -> Int {
  range_list(0, game.pieces.size).count(index => not is_home(game, index))
}

spec fn is_home(game: Game, index: Int) -> Bool {
  (ours, painted) = (game.pieces[index].pose, game.sketch.pieces[index].pose)
  ours == painted or (ours.place is none and painted.place is none)
}
