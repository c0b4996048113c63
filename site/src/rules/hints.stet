// Which piece a hint is about, and why doing as the page says always finishes the picture.
import ./game { Game, covers_other_spots, hints_never_run_out }
import ./light { Piece, Spot }

part proofs/hints

// Glass that's wrongly hung comes first. Otherwise the advice could be to take down the piece that
// a hint had just put up, and so on for ever. Subject to that, it's about the chosen piece.
pub fn hinted_piece(game: Game, chosen: Int?) -> Int? {
  claim (result is none) == game.all_spots_match()
  claim if result is some(index) { 0 <= index < game.pieces.size and game.is_misplaced(index) }
  claim if result is some(index) { game.pieces[index].is_hung() == has_wrong_glass(game) }
  claim if result is not none and chosen is some(index) and game.is_misplaced(index) {
    result == chosen or (has_wrong_glass(game) and not game.pieces[index].is_hung())
  }

  if game.all_spots_match() { return none }
  first = first_wrongly_hung(game) else game.first_misplaced()
  if first is none {
    proof hints_never_run_out(game)
  }

  is_hung = game.pieces[try first].is_hung()
  if chosen is some(index)
      and game.is_misplaced(index)
      and game.pieces[index].is_hung() == is_hung {
    index
  } else {
    first
  }
}

spec fn has_wrong_glass(game: Game) -> Bool {
  any index in 0..game.pieces.size {
    game.pieces[index].is_hung() and covers_other_spots(game, index)
  }
}

fn first_wrongly_hung(game: Game) -> Int? {
  for index, piece in game.pieces {
    if piece.is_hung() and game.is_misplaced(index) { return index }
  }

  none
}

// The rest of this file is a player who does as they're told. The page doesn't call it, and it's
// here for its claims. The player has `choices[n]` chosen at the nth step.

// Returns how many hints it took.
pub fn follow_every_hint(edit game: Game, choices: [Int?] = []) -> Int {
  // From any hanging, the picture is finished after at most one hint for each piece.
  claim game.sketch == old game.sketch and game.all_spots_match()
  claim result <= game.pieces.size
  claim terminates

  var followed = 0
  while hinted_piece(game, choices.get(followed) else none) is some(index) {
    invariant followed + stray_count(game) <= game.pieces.size
    decreases stray_count(game)

    follow_hint(edit game, index)
    followed += 1
  }

  followed
}

// The page only offers a hint when it has no advice, so this takes whichever is offered. It returns
// how many steps that took.
pub fn follow_advice_and_hints(edit game: Game, choices: [Int?] = []) -> Int {
  // The two never lead anyone in a circle.
  claim game.sketch == old game.sketch and game.all_spots_match()
  claim result <= 3 * game.pieces.size
  claim terminates

  var followed = 0
  loop {
    invariant followed + steps_left(game) <= 3 * game.pieces.size
    decreases steps_left(game)

    if not take_step(edit game, choices.get(followed) else none) { return followed }
    followed += 1
  }
}

// Returns false if the page has nothing to offer.
fn take_step(edit game: Game, chosen: Int?) -> Bool {
  claim game.sketch == old game.sketch
  claim if result { steps_left(game) < steps_left(old game) } else { game.all_spots_match() }

  spec before = game
  if game.advice() is some(given) {
    game.take_down(given.index)
    proof only_wrong_glass_brings_advice(before, game, given.index)

    // So this step is in the first stage, where taking down a hung piece is progress.
    prove has_wrong_glass(before)

    // The advice only names a piece that's hanging.
    prove before.pieces[given.index].is_hung()
    proof one_piece_moves(before, game, given.index)
  } else {
    index = hinted_piece(game, chosen) else return false
    follow_hint(edit game, index)
    proof one_piece_moves(before, game, index)
  }

  true
}

// The player fits the piece to its dotted outline, or takes it down if it isn't in the sketch.
fn follow_hint(edit game: Game, index: Int) {
  require 0 <= index < game.pieces.size and game.is_misplaced(index)
  claim only_moves(old game, game, index)
  claim is_home(game, index) and not is_home(old game, index)
  claim stray_count(game) == stray_count(old game) - 1

  painted = copy game.sketch.pieces[index].pose
  if painted.place is none { game.take_down(index) } else { game.set_pose(index, painted) }
}
