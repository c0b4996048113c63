import random
import ./studio/sketchbook { sketch_on }

test "Undo goes all the way back to how the sketch was opened, however many moves there were" {
  set_time_limit(120s)
  var session = Session(:page(0), poses: sketch_on(0).pieces.map(piece => piece.pose))
  opened = copy session.game
  session.start_over()
  session.choose(0)

  // Each repeat of a key that's held down is a move, so this is a few minutes of keys.
  for _ in 0..5000 { session.turn_chosen(1) }
  while session.history.can_undo() { session.undo_move() }
  expect session.game.poses() == opened.poses()
}

// Finishing the picture leaves no piece chosen, so the player may have to choose this one again.
fn press_arrow(edit session: Session, index: Int, step: Point) {
  while session.chosen != index { session.choose_neighbor(1) }
  session.nudge_chosen(step)
}

fn arrow_toward(home: Point, from: Point) -> Point {
  Point { x, y } = home.minus(from)
  if x.abs() > y.abs() {
    Point { x: if x > 0 { 10 } else { -10 } }
  } else {
    Point { y: if y > 0 { 10 } else { -10 } }
  }
}

test "the keys alone bring each piece of every picture to its place, and move it away again" {
  set_time_limit(120s)
  page = each(0..371)
  var rng = random.new(page)
  bare = Session(:page(page))
  for index, painted in bare.game.sketch.pieces {
    home = painted.pose.place else continue

    // A piece that's put outside the hoop begins on the table.
    var session = copy bare
    start = Point { x: rng.between(-270, 270), y: rng.between(-270, 270) }
    session.set_pose(index, Pose { place: start, turn: rng.below(24) })
    session.choose(index)
    while session.game.pieces[index].pose.turn != painted.pose.turn { session.turn_chosen(1) }
    for _ in 0..80 {
      place = session.game.pieces[index].pose.place
      if place == home { break }
      press_arrow(edit session, index, arrow_toward(home, place else Point {}))
    }

    expect session.game.pieces[index].pose == painted.pose
    for (x, y) in [(10, 0), (-10, 0), (0, 10), (0, -10)] {
      press_arrow(edit session, index, Point { x, y })
      expect session.game.pieces[index].pose.place == Point { x: home.x + x, y: home.y + y }
      press_arrow(edit session, index, Point { x: -x, y: -y })
      expect session.game.pieces[index].pose == painted.pose
    }
  }
}
