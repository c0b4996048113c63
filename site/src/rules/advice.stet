// Finds the piece whose removal would help most.
import ./light { Piece, Pose, Spot, mismatch, total_off }

// Taking down the piece at `index` would leave this mismatch.
pub data Advice { index: Int, mismatch_after: Int }

// The same pieces, with one of them back on the table.
pub fn taken_down(pieces: [Piece], index: Int) -> List<Piece> {
  require 0 <= index < pieces.size
  claim result.size == pieces.size and not result[index].is_hung()
  claim every other in 0..pieces.size { other == index or result[other] == pieces[other] }

  var rest: List<Piece> = pieces
  rest[index].pose.place = none
  rest
}

// Returns none if no removal would help. Of pieces that would help equally, it names the first
// that's misplaced, or else the first.
pub fn best_removal(pieces: [Piece], spots: [Spot], is_misplaced: [Bool] = []) -> Advice? {
  // Following the advice really reduces the mismatch, to just the figure that was promised.
  claim if result is some(advice) {
    0 <= advice.index < pieces.size
      and mismatch(taken_down(pieces, advice.index), spots) == advice.mismatch_after
      and advice.mismatch_after < mismatch(pieces, spots)
  }

  // That's so by the rules' own sums, and not only by the code's.
  claim if result is some(advice) {
    total_off(taken_down(pieces, advice.index), spots) == advice.mismatch_after
      and advice.mismatch_after < total_off(pieces, spots)
  }

  // No other removal does better, and there's advice whenever some removal would help.
  claim every other in 0..pieces.size {
    mismatch(taken_down(pieces, other), spots)
      >= (result?.mismatch_after else mismatch(pieces, spots))
  }

  // Nobody is told to spoil a finished picture, or to take down a piece that isn't hanging.
  claim if mismatch(pieces, spots) == 0 { result is none }
  claim if result is some(advice) { pieces[advice.index].is_hung() }

  // A tie goes against a misplaced piece.
  claim if result is some(advice) and is_misplaced.get(advice.index) != true {
    every other in 0..pieces.size {
      if is_misplaced.get(other) == true {
        mismatch(taken_down(pieces, other), spots) > advice.mismatch_after
      }
    }
  }

  now = mismatch(pieces, spots)
  var best: Advice? = none
  for index in 0..pieces.size {
    mismatch_after = mismatch(taken_down(pieces, index), spots)
    wins_tie = best is some(rival)
      and mismatch_after == rival.mismatch_after
      and is_misplaced.get(index) == true
      and is_misplaced.get(rival.index) != true
    if wins_tie or mismatch_after < (best?.mismatch_after else now) {
      best = Advice { index, mismatch_after }
    }
  }

  best
}
