// The game that's being played, and every move that can be made in it.
import extra/undo
import ./grip { Grip }
import ./rules/game { Game }
import ./rules/geometry { Point, turned }
import ./rules/light { Pose }
import ./rules/sketch { is_in_hoop }
import ./shelf
import ./sound
import ./studio/sketchbook { PageNumber }
import ./vector { Vector }

pub var page = shelf.open_page()
pub var game = shelf.game_on(shelf.open_page())
pub var history = undo.History<List<Pose>>.new()
pub var grip: Grip? = none

// The piece that the buttons act on. If a piece is in hand, it's that one.
pub var chosen: Int? = none

// The piece that a press would pick up.
pub var hovered: Int? = none

// The game as it would be if the piece in hand were let go now.
pub live shown = with_grip(@game, @grip)
pub live advice = @shown.advice()
pub live chosen_piece = @chosen.map(index => @shown.pieces[index])

// The sun doesn't come out for a piece that's only passing through the right place.
pub live is_finished = @game.is_finished() and @shown.is_finished()

fn with_grip(take moved: Game, held: Grip?) -> Game {
  if held is some(it) { moved.set_pose(it.index, it.pose) }
  moved
}

pub fn open(number: PageNumber) {
  if number == @page { return }
  choose(none)
  hover(none)
  @history.clear()
  @page = number
  @game = shelf.game_on(number)
  shelf.bookmark(number)
}

// Takes up another tab's moves. The history goes, or Undo would erase them.
pub fn catch_up() {
  latest = Game(@game.sketch, poses: shelf.poses_on(@page))
  if latest == @game { return }
  abandon_grip()
  @history.clear()
  @game = latest
}

pub fn hover(index: Int?) { @hovered = index }

pub fn choose(index: Int?) {
  abandon_grip()
  @chosen = index
}

pub fn choose_neighbor(step: Int) {
  from = @chosen else (if step > 0 { -1 } else { 0 })
  choose((from + step).floor_mod(@game.pieces.size))
}

pub fn grasp(held: Grip) {
  @chosen = held.index
  @grip = held
}

pub fn drag_to(at: Vector) {
  if edit @grip is some(held) {
    held.follow(at)
    held.pose = @game.settled(held.index, held.pose)
  }
}

pub fn let_go() {
  held = copy @grip else return
  make_move(it => it.set_pose(held.index, held.pose))
}

pub fn abandon_grip() { @grip = none }

pub fn turn_chosen(steps: Int) {
  index = @chosen else return
  if edit @grip is some(held) {
    held.pose = after_turning(index, held.pose, steps)
  } else {
    pose = after_turning(index, @game.pieces[index].pose, steps)
    make_move(it => it.set_pose(index, pose))
  }
}

fn after_turning(index: Int, pose: Pose, steps: Int) -> Pose {
  @game.settled(index, Pose { ..pose, turn: turned(pose.turn, steps) })
}

// Hangs the chosen piece in the middle of the hoop, or takes it down if it's hanging.
pub fn hang_or_take_down() {
  piece = copy @chosen_piece else return
  index = @chosen else return
  pose = Pose { ..piece.pose, place: if piece.is_hung() { none } else { Point {} } }
  make_move(it => it.set_pose(index, pose))
}

// The advice is about what's shown, so a piece that's still in hand is let go first.
pub fn follow_advice() {
  let_go()
  if @game.advice() is some(given) { make_move(it => it.take_down(given.index)) }
}

// A loose piece goes to the middle of the hoop, and a hung one stops at its rim.
pub fn nudge_chosen(step: Point) {
  index = @chosen else return
  if @grip is not none { return }
  pose = copy @game.pieces[index].pose
  place = pose.place?.plus(step) else Point {}
  if is_in_hoop(place) { make_move(it => it.set_pose(index, Pose { ..pose, place })) }
}

pub fn start_over() { make_move(it => it = Game(it.sketch)) }

// Every move goes through here. One that changes nothing leaves nothing to undo.
fn make_move(change: fn(edit Game)) {
  abandon_grip()
  before = copy @game
  change(edit @game)
  if @game == before { return }
  @history.record(before.poses())
  shelf.keep(@page, @game.poses())
  sound.announce_move(before, @game)
  if @game.is_finished() and not before.is_finished() { @chosen = none }
}

pub fn undo_move() {
  var poses = @game.poses()
  if @history.undo(edit poses) { restore(poses) }
}

pub fn redo_move() {
  var poses = @game.poses()
  if @history.redo(edit poses) { restore(poses) }
}

fn restore(poses: [Pose]) {
  abandon_grip()
  @game = Game(@game.sketch, poses: poses)
  shelf.keep(@page, poses)
}
