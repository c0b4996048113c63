import ../studio/sketchbook { drawn_count, sketch_on }
import ./light { Pose }

test "an empty hoop takes one hint for each piece of the picture, and a finished one takes none" {
  var game = Game(sketch_on(each(0..drawn_count)))
  expect follow_every_hint(edit game) == game.pieces.size - game.sketch.spare_count()
  expect game.mismatch() == 0 and follow_every_hint(edit game) == 0
}

test "the hints sort out a heap of all the glass, spares and all" {
  var game = Game(sketch_on(each(0..drawn_count)))
  spot = copy game.sketch.spots[0].at
  for index in 0..game.pieces.size { game.set_pose(index, Pose { place: spot, turn: index }) }
  _ = follow_every_hint(edit game, choices: [4, none, 4, 2])
  expect game.mismatch() == 0
  expect game.hung_count() == game.pieces.size - game.sketch.spare_count()
}

test "the advice and the hints finish a picture that began with any one piece on any spot" {
  set_time_limit(120s)
  bare = Game(sketch_on(each(0..3)))
  for index, piece in bare.pieces {
    for spot in bare.sketch.spots {
      var game = copy bare
      game.set_pose(index, Pose { ..piece.pose, place: spot.at })
      expect follow_advice_and_hints(edit game) <= 3 * bare.pieces.size
      expect game.mismatch() == 0
    }
  }
}
