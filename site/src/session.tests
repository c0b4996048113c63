test "Undo goes all the way back to how the sketch was opened, however many moves there were" {
  set_time_limit(120s)
  var session = Session(0, poses: sketch_on(0).pieces.map(piece => piece.pose))
  opened = copy session.game
  session.start_over()
  session.choose(0)

  // Each repeat of a key that's held down is a move, so this is a few minutes of keys.
  for _ in 0..5000 { session.turn_chosen(1) }
  while session.history.can_undo() { session.undo_move() }
  expect session.game.poses() == opened.poses()
}
