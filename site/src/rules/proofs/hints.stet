part of hints

// While any glass is wrongly hung, each step takes a piece down or sends a hung one home. After
// that there's no more advice, and each hint hangs one piece for good.
spec fn steps_left(game: Game) -> Int {
  claim 0 <= result <= 3 * game.pieces.size

  if has_wrong_glass(game) { game.pieces.size + clutter(game) } else { stray_count(game) }
}

// How many pieces aren't just as the painter had them.
spec fn stray_count(game: Game) -> Int {
  range_list(0, game.pieces.size).count(index => not is_home(game, index))
}

// A hung piece counts once, and once more if it isn't home.
spec fn clutter(game: Game) -> Int {
  range_list(0, game.pieces.size).count(index => game.pieces[index].is_hung())
    + range_list(0, game.pieces.size)
      .count(index => game.pieces[index].is_hung() and not is_home(game, index))
}

spec fn is_home(game: Game, index: Int) -> Bool {
  (ours, painted) = (game.pieces[index].pose, game.sketch.pieces[index].pose)
  ours == painted or (ours.place is none and painted.place is none)
}

spec fn only_moves(before: Game, after: Game, index: Int) -> Bool {
  0 <= index < before.pieces.size
    and after.sketch == before.sketch
    and every other in 0..before.pieces.size {
      other == index or after.pieces[other] == before.pieces[other]
    }
}

proof fn one_piece_moves(before: Game, after: Game, index: Int) {
  require only_moves(before, after, index)
  require not after.pieces[index].is_hung()
    or (is_home(after, index) and not is_home(before, index))
  claim if before.pieces[index].is_hung() { clutter(after) < clutter(before) }
  claim if has_wrong_glass(after) { has_wrong_glass(before) }
}

// If all the hung glass is right, no spot is too dark, so taking a piece down can't help.
proof fn only_wrong_glass_brings_advice(before: Game, after: Game, index: Int) {
  require only_moves(before, after, index) and not after.pieces[index].is_hung()
  claim has_wrong_glass(before)
    or light.total_off(after.pieces, before.sketch.spots)
      >= light.total_off(before.pieces, before.sketch.spots)

  if not has_wrong_glass(before) {
    prove every spot in before.sketch.spots {
      light.off_by(spot, after.pieces) >= light.off_by(spot, before.pieces)
    } by {
      light.less_glass_is_further_off(after.pieces, before.pieces, before.sketch.pieces, spot)
    }
  }
}
