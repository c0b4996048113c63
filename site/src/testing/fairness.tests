// What makes a sketch fair to play, whether it was drawn by hand or made up.
import ../rules/game { Game }
import ../rules/geometry { Point }
import ../rules/light
import ../rules/sketch { Sketch }
import ../steering { is_clear_of_rim }

pub fn expect_fair(sketch: Sketch) {
  // The advice names a piece, so no two may share a name.
  expect Set.of(sketch.pieces.map(piece => piece.glass.name())).size == sketch.pieces.size
  expect not Game(sketch).all_spots_match()

  // The proof that the keys reach every place takes this as given.
  expect sketch.pieces.filter_map(piece => piece.pose.place).all(is_clear_of_rim)

  solved = Game(sketch, poses: sketch.pieces.map(piece => piece.pose))
  expect solved.all_spots_match()
  expect Game(sketch, poses: sketch.pieces.map(piece => nearest_by_keys(piece.pose)))
    .all_spots_match()
  for index in 0..sketch.pieces.size {
    if sketch.pieces[index].is_hung() { expect_needed_but_not_fussy(solved, index) }
  }
}

fn expect_needed_but_not_fussy(solved: Game, index: Int) {
  var game = copy solved
  for (x, y) in [(6, 6), (-6, 6), (6, -6), (-6, -6)] {
    var pose = solved.pieces[index].pose
    pose.place = pose.place.map(place => place.plus(Point { x, y }))
    game.set_pose(index, pose)
    expect game.all_spots_match()
  }

  game.take_down(index)
  expect not game.all_spots_match()
}

// The arrow keys move a piece from the middle of the hoop, 10 at a time.
fn nearest_by_keys(pose: light.Pose) -> light.Pose {
  Point { x, y } = pose.place else return pose
  light.Pose {
    ..pose,
    place: Point { x: (x + 5).floor_div(10) * 10, y: (y + 5).floor_div(10) * 10 },
  }
}
