import ../testing/hangings { hung_at }
import ../testing/samples { square }
import ./geometry { Point }
import ./glass { Shade }
import ./sketch { Mark }

// Blue overlaps brown, and the green piece is spare.
fn small_sketch() -> Sketch {
  pieces = [square(:blue, 0), square(:brown, 60), Piece { ..square(:green, 0), pose: Pose {} }]
  Sketch("Squares", pieces, [
    Mark { name: "Sea", at: Point { x: -20 } },
    Mark { name: "Hull", at: Point { x: 30 } },
  ])
}

test "a sketch asks for the shades that its own glass makes" {
  expect small_sketch().spots.map(spot => spot.wanted)
    == [Shade { red: 8, green: 3, blue: 1 }, Shade { red: 10, green: 8, blue: 12 }]
  expect small_sketch().spare_count() == 1
}

test "any arrangement that matches the spots finishes the game" {
  var game = Game(small_sketch())
  expect (game.hung_count(), game.mismatch(), game.matched_count()) == (0, 42, 0)
  game.set_pose(0, hung_at(7, 0))
  expect (game.hung_count(), game.mismatch(), game.matched_count()) == (1, 18, 1)
  game.set_pose(2, hung_at(-200, 0))
  expect not game.all_spots_match()
  game.set_pose(1, hung_at(70, 0, turn: 3))
  expect game.all_spots_match()
}

test "a piece that's let go outside the hoop lands on the table, and keeps its turn" {
  var game = Game(small_sketch())
  game.set_pose(0, hung_at(270, 0, turn: 5))
  expect game.pieces[0].is_hung()
  game.set_pose(0, hung_at(each(271, Int.min_value(), Int.max_value()), 0, turn: 5))
  expect game.pieces[0].pose == Pose { turn: 5 }
}

test "poses that don't fit the handful are ignored" {
  expect Game(small_sketch(), poses: [hung_at(0, 0)]) == Game(small_sketch())
  expect Game(small_sketch(), poses: [hung_at(0, 0), hung_at(60, 0), Pose {}]).all_spots_match()
}

test "a piece settles only near its own place, and at its own turn" {
  game = Game(small_sketch())
  expect game.settled(1, hung_at(80, 0)) == hung_at(60, 0)
  expect game.settled(1, hung_at(81, 0)) == hung_at(81, 0)
  expect game.settled(1, hung_at(65, 0, turn: 1)) == hung_at(65, 0, turn: 1)
  expect game.settled(2, hung_at(5, 0)) == hung_at(5, 0)
}
