// A player who has only the keys. The page doesn't call this, and it's here for its claims.
import ./rules/game { stride }
import ./rules/geometry { Point, turns_in_circle }
import ./rules/hints { hinted_piece }
import ./rules/light { Pose }
import ./rules/sketch { hoop_radius, is_in_hoop }
import ./session { Session }
import ./studio/picture { is_too_far }

// No two places in the hoop are further apart than this, going across and then up or down.
const longest_way = 4 * hoop_radius

// Whether the hoop has room for a stride in each direction from this place.
pub fn is_clear_of_rim(place: Point) -> Bool { is_in_hoop(outer_corner(place)) }

fn outer_corner(place: Point) -> Point {
  Point { x: place.x.abs() + stride, y: place.y.abs() + stride }
}

fn pose_of(session: Session, index: Int) -> Pose { session.game.pieces[index].pose }
fn painted(session: Session, index: Int) -> Pose { session.game.sketch.pieces[index].pose }

spec fn only_moves(before: Session, after: Session, index: Int) -> Bool {
  after.sheet == before.sheet and every other in 0..before.game.pieces.size {
    other == index or after.game.pieces[other] == before.game.pieces[other]
  }
}

// Steers each piece of the picture home, and puts back each spare that's hanging.
pub fn finish_by_keys(edit session: Session) {
  require session.sheet is :own(_)

  // From any hanging, whatever link or save the sketch came from.
  claim session.sheet == old session.sheet and session.game.all_spots_match()

  for index in 0..session.game.pieces.size {
    invariant session.sheet == old session.sheet
    invariant every done in 0..index { is_home(session, done) }

    if painted(session, index).place is some(home) {
      proof painted_places_are_clear(home)
      steer_home(edit session, index, home)
    } else if pose_of(session, index).place is not none {
      session.choose(index)
      session.hang_or_take_down()
    }
  }

  // No piece is misplaced now, so there's no hint, and that's only so of a finished picture.
  hinted = hinted_piece(session.game, none)
  prove if hinted is some(index) { is_home(session, index) }
  prove hinted is none
}

spec fn is_home(session: Session, index: Int) -> Bool {
  pose_of(session, index) == painted(session, index)
    or (pose_of(session, index).place is none and painted(session, index).place is none)
}

proof fn painted_places_are_clear(place: Point) {
  require not is_too_far(Pose { place })
  claim is_clear_of_rim(place)
}

pub fn steer_home(edit session: Session, index: Int, home: Point) {
  require 0 <= index < session.game.pieces.size
  require painted(session, index).place == home and is_clear_of_rim(home)

  // From any hanging, the piece ends up exactly as the painter had it.
  claim pose_of(session, index) == painted(old session, index)
  claim only_moves(old session, session, index)

  goal = painted(session, index)
  if pose_of(session, index).place is none { press_arrow(edit session, index, Point { x: stride }) }
  for turns in 0..turns_in_circle {
    invariant only_moves(old session, session, index) and pose_of(session, index).place is not none
    invariant (goal.turn - pose_of(session, index).turn).floor_mod(turns_in_circle) + turns
      < turns_in_circle

    if pose_of(session, index).turn == goal.turn { break }
    session.choose(index)
    session.turn_chosen(1)
  }

  for presses in 0..longest_way {
    invariant only_moves(old session, session, index) and pose_of(session, index).turn == goal.turn
    invariant pose_of(session, index).place is some(at)
      and way_left(at, home) + presses <= longest_way

    place = pose_of(session, index).place else panic("the piece is hung")
    if place == home { break }
    press_arrow(edit session, index, arrow_toward(home, place))
  }
}

pub fn steer_away(edit session: Session, index: Int, home: Point, step: Point) {
  require 0 <= index < session.game.pieces.size and is_arrow(step)
  require painted(session, index).place == home and is_clear_of_rim(home)
  require pose_of(session, index) == painted(session, index)

  // Whichever arrow is pressed, a piece that's in its place moves by the full step.
  claim pose_of(session, index).place == home.plus(step)

  press_arrow(edit session, index, step)
}

fn is_arrow(step: Point) -> Bool {
  (step.x.abs() == stride and step.y == 0) or (step.x == 0 and step.y.abs() == stride)
}

// Finishing the picture leaves no piece chosen, so the player chooses this one each time.
fn press_arrow(edit session: Session, index: Int, step: Point) {
  proved require is_arrow(step)

  session.choose(index)
  session.nudge_chosen(step)
}

spec fn is_near(place: Point, home: Point) -> Bool {
  (home.x - place.x).abs() <= 5 and (home.y - place.y).abs() <= 5
}

// A piece that begins near its place has to step away before it can slip in.
spec fn way_left(place: Point, home: Point) -> Int {
  if place != home and is_near(place, home) { return 2 * stride }
  (home.x - place.x).abs() + (home.y - place.y).abs()
}

// Goes across first, unless the rim is in the way.
fn arrow_toward(home: Point, place: Point) -> Point {
  proved require is_in_hoop(place) and is_clear_of_rim(home) and place != home
  claim is_arrow(result) and is_in_hoop(place.plus(result))
  claim is_near(place.plus(result), home)
    or way_left(place.plus(result), home) < way_left(place, home)

  across = Point { x: if home.x > place.x { stride } else { -stride } }
  vertical = Point { y: if home.y > place.y { stride } else { -stride } }
  if (home.x - place.x).abs() > stride / 2 and is_in_hoop(place.plus(across)) { return across }

  // This step either goes inward, or ends no further out than the room around the piece's place.
  proof inward_stays_in_hoop(place.plus(vertical), place)
  proof inward_stays_in_hoop(place.plus(vertical), outer_corner(home))
  proof inward_stays_in_hoop(place.plus(across), outer_corner(home))
  vertical
}

proof fn inward_stays_in_hoop(inner: Point, outer: Point) {
  require is_in_hoop(outer)
  claim if inner.x.abs() <= outer.x.abs() and inner.y.abs() <= outer.y.abs() { is_in_hoop(inner) }
}
