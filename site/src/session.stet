// The game that's being played, and every move that can be made in it. It's one value, so that its
// claims hold whatever the page's handlers do with it.
import extra/undo
import ./grip { Grip }
import ./rules/game { Game }
import ./rules/geometry { Point, turned }
import ./rules/light { Pose }
import ./rules/sketch { allowed, is_in_hoop }
import ./sheet { Sheet }
import ./vector { Vector }

pub type Session {
  pub readonly sheet: Sheet,
  pub readonly game: Game,
  pub readonly history: undo.History<List<Pose>>,
  pub readonly grip: Grip? = none,

  // The piece that the buttons act on.
  pub readonly chosen: Int? = none,

  // The piece that a press would pick up.
  pub readonly hovered: Int? = none,
}
  // The game is always on the open sheet's sketch, and so has that sketch's glass.
  claim @game.sketch == @sheet.sketch()
  // Only a piece of this handful is ever chosen or hovered, and a piece in hand is the chosen one.
  claim if @chosen is some(index) { 0 <= index < @game.pieces.size }
  claim if @hovered is some(index) { 0 <= index < @game.pieces.size }
  claim if @grip is some(held) { @chosen == held.index }
  // Once the glass has moved, there's no knowing what's under the pointer until that moves too.
  claim every method {
    if @game != old @game { @hovered is none }
  }
  // The history never has to forget a move to make room for another.
  claim every moves: Size { moves <= @history.max_steps }

pub fn Session.new(sheet: Sheet, poses: [Pose] = []) -> Session {
  claim result.sheet == sheet and result.game == Game(sheet.sketch(), poses: poses)

  history = undo.History<List<Pose>>.new(max_steps: Size.largest())
  Session { sheet, game: Game(sheet.sketch(), poses: poses), history }
}

// The game as it would be if the piece in hand were let go now.
pub fn Session.shown(self) -> Game {
  claim result.sketch == @game.sketch
  claim if @grip is none { result == @game }
  claim if @grip is some(held) {
    every index, piece in result.pieces {
      piece.pose == if index == held.index { allowed(held.pose) } else { @game.pieces[index].pose }
    }
  }

  var moved = @game
  if @grip is some(held) { moved.set_pose(held.index, held.pose) }
  moved
}

// Takes up another tab's moves. The history goes, or Undo would erase them.
pub fn Session.catch_up(edit self, poses: [Pose]) {
  claim @game == Game(old @game.sketch, poses: poses)
  claim if @game != old @game { not @history.can_undo() and not @history.can_redo() }

  latest = Game(@game.sketch, poses: poses)
  if latest == @game { return }
  @history.clear()
  @set_game(latest)
}

pub fn Session.hover(edit self, index: Int?) {
  require if index is some(it) { 0 <= it < @game.pieces.size }
  claim @game == old @game

  @hovered = index
}

pub fn Session.choose(edit self, index: Int?) {
  require if index is some(it) { 0 <= it < @game.pieces.size }
  claim @game == old @game

  @abandon_grip()
  @chosen = index
}

pub fn Session.choose_neighbor(edit self, step: Int) {
  from = @chosen else (if step > 0 { -1 } else { 0 })
  @choose((from + step).floor_mod(@game.pieces.size))
}

pub fn Session.grasp(edit self, held: Grip) {
  require 0 <= held.index < @game.pieces.size
  claim @game == old @game

  @chosen = held.index
  @grip = held
}

pub fn Session.drag_to(edit self, at: Vector) {
  claim @game == old @game

  if edit @grip is some(held) {
    held.follow(at)
    held.pose = @game.settled(held.index, held.pose)
  }
}

pub fn Session.let_go(edit self) {
  claim @grip is none and @game == old @shown()

  if @grip is not none { @move_to(@shown()) }
}

pub fn Session.abandon_grip(edit self) {
  claim @shown() == old @game

  @grip = none
}

spec fn only_moves_chosen(before: Session, after: Session) -> Bool {
  after.sheet == before.sheet and every index, piece in after.game.pieces {
    before.chosen == index or piece == before.game.pieces[index]
  }
}

pub fn Session.turn_chosen(edit self, steps: Int) {
  claim only_moves_chosen(old self, self)

  index = @chosen else return
  if edit @grip is some(held) {
    held.pose = after_turning(@game, index, held.pose, steps)
  } else {
    @set_pose(index, after_turning(@game, index, @game.pieces[index].pose, steps))
  }
}

fn after_turning(game: Game, index: Int, pose: Pose, steps: Int) -> Pose {
  game.settled(index, Pose { ..pose, turn: turned(pose.turn, steps) })
}

// Hangs the chosen piece in the middle of the hoop, or takes it down if it's hanging.
pub fn Session.hang_or_take_down(edit self) {
  claim only_moves_chosen(old self, self)

  index = @chosen else return
  pose = @shown().pieces[index].pose
  @set_pose(index, Pose { ..pose, place: if pose.place is none { Point {} } else { none } })
}

// The advice is about what's shown, so a piece that's still in hand is let go first.
pub fn Session.follow_advice(edit self) {
  spec before = old @shown()
  claim if before.advice() is some(given) {
    @shown().mismatch() == given.mismatch_after and @shown().mismatch() < before.mismatch()
  }

  // It takes down the piece that was named, and moves no other.
  claim @grip is none
  claim every index, piece in @game.pieces {
    if before.advice()?.index == index {
      not piece.is_hung()
    } else {
      piece == before.pieces[index]
    }
  }

  @let_go()
  given = @game.advice() else return
  var next = @game
  next.take_down(given.index)
  @move_to(next)
}

// The offer is about what's shown too. Letting go is a move of its own, so Undo stops there.
pub fn Session.take_offer(edit self) {
  spec before = old @shown()
  spec offered = before.offer(before.advice())
  claim @grip is none
  claim if offered is some(given) {
    @shown().mismatch() == given.mismatch_after
  } else {
    @game == before
  }

  // Just the offered pieces go to the table, where they keep their turns, and no other moves.
  claim if offered is some(given) {
    every index, piece in @game.pieces {
      was = before.pieces[index].pose
      piece.pose == if given.is_offered[index] { Pose { turn: was.turn } } else { was }
    }
  }

  // One Undo brings back the hanging that was shown.
  claim if offered is not none {
    undone(@history) is some(poses) and Game(@game.sketch, poses: poses) == before
  }

  @let_go()
  offer = @game.offer(@game.advice()) else return

  // The history holds only poses, which are enough to give the game again.
  prove Game(@game.sketch, poses: @game.poses()) == @game
  var next = @game
  next.take_down_all(offer.is_offered)
  @move_to(next)
}

// The poses that Undo would bring back. This is only for the claims.
fn undone(take history: undo.History<List<Pose>>) -> List<Pose>? {
  var poses = List<Pose>()
  if history.undo(edit poses) { poses } else { none }
}

// An arrow key slips a piece that's turned as the painter had it, and is no more than 5 from the
// painter's place both across and up or down.
spec fn should_slip(pose: Pose, painted: Pose) -> Bool {
  (some(place), some(home)) = (pose.place, painted.place) else return false
  pose.turn == painted.turn and -5 <= place.x - home.x <= 5 and -5 <= place.y - home.y <= 5
}

// A loose piece goes to the middle of the hoop, and a hung one stops at its rim.
pub fn Session.nudge_chosen(edit self, step: Point) {
  claim only_moves_chosen(old self, self)
  claim if old @chosen is some(index) and old @grip is none {
    (from, painted) = (old @game.pieces[index].pose, @game.sketch.pieces[index].pose)
    place = from.place?.plus(step) else Point {}
    stepped = Pose { ..from, place }
    @game.pieces[index].pose
      == if not is_in_hoop(place) {
        from
      } else if should_slip(stepped, painted) {
        painted
      } else {
        stepped
      }
  }

  index = @chosen else return
  if @grip is not none { return }
  pose = copy @game.pieces[index].pose
  place = pose.place?.plus(step) else Point {}
  if is_in_hoop(place) {
    @set_pose(index, @game.settled(index, Pose { ..pose, place }, after: :arrow_key))
  }
}

pub fn Session.start_over(edit self) {
  claim every piece in @shown().pieces { not piece.is_hung() }

  @move_to(Game(@game.sketch))
}

fn Session.set_pose(edit self, index: Int, pose: Pose) {
  var next = @game
  next.set_pose(index, pose)
  @move_to(next)
}

// Every move goes through here. One that changes nothing leaves nothing to undo.
fn Session.move_to(edit self, take next: Game) {
  proved require next.sketch == @game.sketch

  claim if next != old @game { undone(@history) == old @game.poses() }

  @abandon_grip()
  if next == @game { return }
  @history.record(@game.poses())
  if next.all_spots_match() and not @game.all_spots_match() { @chosen = none }
  @set_game(next)
}

pub fn Session.undo_move(edit self) {
  claim if undone(old @history) is some(poses) { @shown() == Game(@game.sketch, poses: poses) }

  var poses = @game.poses()
  if @history.undo(edit poses) { @restore(poses) }
}

pub fn Session.redo_move(edit self) {
  var poses = @game.poses()
  if @history.redo(edit poses) { @restore(poses) }
}

fn Session.restore(edit self, poses: [Pose]) { @set_game(Game(@game.sketch, poses: poses)) }

// What the pointer held or was over belongs to the old hanging.
fn Session.set_game(edit self, take next: Game) {
  proved require next.sketch == @game.sketch

  @grip = none
  @hovered = none
  @game = next
}
