test "a piece is steered home from the rim, from just beside its place and from the table" {
  place = each(some(Point { y: 270 }), some(Point { x: 97, y: -127 }), none)
  var session = Session(:page(0), poses: List.filled(6, Pose { place, turn: each(0, 1) }))
  (pebble, home) = (4, Point { x: 98, y: -127 })
  steer_home(edit session, pebble, home)
  expect session.game.pieces[pebble].pose == Pose { place: home }
  steer_away(edit session, pebble, home, Point { x: -10 })
  expect session.game.pieces[pebble].pose == Pose { place: Point { x: 88, y: -127 } }
}
