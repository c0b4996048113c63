// Saves again what the player did before a crash's recovery, which has written over it.
import ./own
import ./rules/light { Pose }
import ./sheet { Sheet }
import ./shelf

// A sheet's hanging before this tab's first move on it, and after its latest.
data Moved { sheet: Sheet, before: List<Pose>, after: List<Pose> }

var moves = List<Moved>()

pub fn remember_move(sheet: Sheet, before: [Pose], after: [Pose]) {
  if @moves.find_where(moved => moved.sheet == sheet) is some(index) {
    @moves[index].after = after
  } else {
    @moves.push(Moved { sheet, before, after })
  }
}

// The sheet is the one that's open, with these poses.
pub fn stay_on(sheet: Sheet, poses: [Pose]) {
  if sheet is :own(painted) and not own.has(painted.picture) { own.add(painted.picture, poses) }
  if shelf.open_sheet() != sheet {
    if sheet is :own(painted) {
      shelf.bookmark_apart(painted.picture)
    } else {
      shelf.bookmark(sheet)
    }
  }

  for moved in copy @moves { make_again(moved) }
}

// The pieces that the player moved stay where they were put, and the rest are as they were saved.
fn make_again(moved: Moved) {
  var poses = shelf.game_on(moved.sheet).poses()
  for index, pose in moved.after {
    if pose != moved.before[index] { poses[index] = pose }
  }

  shelf.keep(moved.sheet, poses)
}
