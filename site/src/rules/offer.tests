import random
import ../studio/sketchbook { sketch_on }
import ../testing/referee { offered_pieces, without }
import ../testing/samples { square }
import ./advice { Advice }
import ./game { Game }
import ./geometry { Point }
import ./light { Pose }
import ./sketch { Mark, Sketch }

fn offer_in(game: Game) -> Offer? { game.offer(game.advice()) }

fn indexes_of(offer: Offer?) -> List<Int> {
  found = offer else return []
  List.filled_by(found.is_offered.size, index => index).filter(index => found.is_offered[index])
}

// The painter hung just the first few of these pieces, and the player has hung them all.
fn game_with(pieces: [Piece], painted_count: Int, spots_at: [Int]) -> Game {
  var painted: List<Piece> = pieces
  for index in painted_count..pieces.size { painted[index].pose = Pose {} }
  marks = spots_at.map(x => Mark { name: "Sea", at: Point { x } })
  Game(Sketch("Squares", painted, marks), poses: pieces.map(piece => piece.pose))
}

test "it takes the strays, and leaves good glass and glass that covers no spot" {
  pieces = [square(:blue, 0), square(:frosted, 0), square(:green, 200), square(:brown, 0)]
  expect offer_in(game_with(pieces, 1, [0]))
    == Offer { is_offered: [false, true, false, true], mismatch_after: 0 }
}

test "there's no offer for one piece, or for two when either one would do" {
  expect offer_in(game_with([square(:blue, 0), square(:brown, 0)], 1, [0])) is none
  expect offer_in(game_with([square(:blue, 0), square(:blue, 0)], 1, [0])) is none
}

test "of two pieces that would help equally, it spares the one that's in its place" {
  pieces = [square(:blue, 0), square(:blue, 0), square(:brown, 200)]
  expect indexes_of(offer_in(game_with(pieces, 1, [0, 200]))) == [1, 2]
}

test "good glass stays up, though following the advice piece by piece would take it down" {
  // The two greens are nearly as dark as the thick blue that they hang over.
  pieces = [
    square(:blue, -30, thickness: :thick),
    square(:green, 0),
    square(:green, 0),
    square(:brown, 200),
  ]
  var game = game_with(pieces, 1, [0, 200])
  expect offer_in(game) == Offer { is_offered: [false, true, true, true], mismatch_after: 0 }
  game.take_down(3)
  expect game.advice() == Advice { index: 0, mismatch_after: 12 }
}

test "the named piece is offered, even where the others would do better without it" {
  pieces = [
    square(:blue, -30, thickness: :thick),
    square(:green, 0),
    square(:green, 0),
    square(:frosted, 200),
  ]
  expect offer_in(game_with(pieces, 1, [0, 200]))
    == Offer { is_offered: [true, false, false, true], mismatch_after: 12 }
}

test "with no spots or no glass, there's no offer" {
  expect offer_in(game_with([square(:blue, 0), square(:brown, 0)], 0, [])) is none
  expect offer_in(game_with([], 0, [0])) is none
}

test "the offer agrees with the referee, on hangings from nearly right to wholly muddled" {
  set_time_limit(120s)
  page = each(0..12)
  var rng = random.new(page)
  sketch = sketch_on(page)
  for tenths in 1..=10 {
    var poses = sketch.pieces.map(piece => piece.pose)
    for edit pose in poses {
      if rng.below(10) >= tenths { continue }
      pose = Pose { place: sketch.spots[rng.below(sketch.spots.size)].at, turn: rng.below(24) }
    }

    offer = offer_in(Game(sketch, poses: poses))
    expect indexes_of(offer) == offered_pieces(sketch, poses)
    if offer is some(it) {
      expect it.mismatch_after == referee.total_off(sketch, without(poses, indexes_of(offer)))
    }
  }
}
