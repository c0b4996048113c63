// Turns the mouse or a finger on the canvas into moves.
import ./grip { Grip, piece_at }
import ./play
import ./stage { Stage }
import ./vector { Vector }

// The piece that a press would pick up.
pub var hovered: Int? = none

fn stage_of(event: PointerEvent) -> Stage { Stage(event.width, event.height) }

fn position(event: PointerEvent) -> Vector {
  stage_of(event).in_room(Vector { x: event.x, y: event.y })
}

fn piece_under(event: PointerEvent) -> Int? {
  piece_at(play.game.pieces, stage_of(event), position(event))
}

fn has_grip(event: PointerEvent) -> Bool { play.grip?.pointer == event.id }

pub fn press(event: PointerEvent) {
  // A second finger is ignored while the first is holding something.
  if event.button != 0 or play.grip is not none { return }
  @hovered = none
  index = piece_under(event) else return
  play.grasp(Grip.on_body(event.id, index, play.game.pieces[index].pose, position(event)))
}

pub fn move(event: PointerEvent) {
  if has_grip(event) {
    play.drag_to(position(event))
  } else if play.grip is none and not event.touch {
    @hovered = piece_under(event)
  }
}

pub fn lift(event: PointerEvent) {
  if has_grip(event) { play.let_go() }
}

pub fn cancel(event: PointerEvent) {
  if has_grip(event) { play.abandon_grip() }
}

pub fn leave() { @hovered = none }
