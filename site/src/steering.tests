import random
import ./studio/picture { Painted, Picture }
import ./testing/hangings { scattered }

test "a piece is steered home from the rim, from just beside its place and from the table" {
  place = each(some(Point { y: 270 }), some(Point { x: 97, y: -127 }), none)
  var session = Session(:page(0), poses: List.filled(6, Pose { place, turn: each(0, 1) }))
  (pebble, home) = (4, Point { x: 98, y: -127 })
  steer_home(edit session, pebble, home)
  expect session.game.pieces[pebble].pose == Pose { place: home }
  steer_away(edit session, pebble, home, Point { x: -10 })
  expect session.game.pieces[pebble].pose == Pose { place: Point { x: 88, y: -127 } }
}

test "the keys alone finish a player's sketch, from a heap in which the spares hang too" {
  set_time_limit(120s)
  var rng = random.new(4), finished = 0
  for handful in 0..12 {
    poses = scattered(handful, 250, 0.6, edit rng).map(piece => piece.pose)
    painted = Painted.of(Picture { title: "Any", handful, poses }) else continue
    heap = scattered(handful, 270, 0.8, edit rng).map(piece => piece.pose)
    var session = Session(:own(painted), poses: heap)
    finish_by_keys(edit session)
    if session.game.mismatch() == 0 { finished += 1 }
  }

  expect finished == 12
}
