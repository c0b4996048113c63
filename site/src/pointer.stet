// Turns the mouse or a finger on the canvas into moves.
import ./grip { Grip, grip_at }
import ./play
import ./stage { Stage }
import ./vector { Vector }

// A trackpad sends many small turns of the wheel, which add up until they make one step.
const wheel_step = 40.0
var wheel_travel = 0.0

fn stage_of(event: PointerEvent) -> Stage { Stage(event.width, event.height) }

fn position(event: PointerEvent) -> Vector {
  stage_of(event).in_room(Vector { x: event.x, y: event.y })
}

fn has_grip(event: PointerEvent) -> Bool { play.grip?.pointer == event.id }

fn grip_for(event: PointerEvent) -> Grip? {
  grip_at(play.game, play.chosen, stage_of(event), position(event), event.id)
}

pub fn press(event: PointerEvent) {
  // A second finger is ignored while the first is holding something.
  if event.button != 0 or play.grip is not none { return }
  play.hover(none)
  if grip_for(event) is some(held) { play.grasp(held) } else { play.choose(none) }
}

pub fn move(event: PointerEvent) {
  if has_grip(event) {
    play.drag_to(position(event))
  } else if play.grip is none and not event.touch {
    play.hover(grip_for(event)?.index)
  }
}

// The wheel turns the piece that it's over, or else the chosen one. With Ctrl, it zooms as usual.
pub fn wheel(event: PointerEvent) {
  if event.ctrl { return }
  if play.hovered is not none { play.choose(play.hovered) }
  if play.chosen is none { return }
  event.prevent_default()
  @wheel_travel += event.dy
  if @wheel_travel.abs() < wheel_step { return }
  play.turn_chosen(if @wheel_travel > 0.0 { 1 } else { -1 })
  @wheel_travel = 0.0
}

pub fn lift(event: PointerEvent) {
  if has_grip(event) { play.let_go() }
}

pub fn cancel(event: PointerEvent) {
  if has_grip(event) { play.abandon_grip() }
}

pub fn leave() { play.hover(none) }
