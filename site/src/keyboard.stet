// The keyboard. One list feeds both the keys and the help.
import widgets/shortcuts { Command }
import ./play
import ./rules/game { stride }
import ./rules/geometry { Point }

pub type Action =
  | choose(step: Int)
  | nudge(x: Int, y: Int)
  | turn(steps: Int)
  | hang
  | drop
  | undo
  | redo

pub const commands: List<Command<Action>> = [
  Command { id: :choose(1), label: "Next piece", keys: "n" },
  Command { id: :choose(-1), label: "Previous piece", keys: "p" },
  Command { id: :hang, label: "Hang it, or put it back", keys: "h" },
  Command { id: :drop, label: "Leave it, or cancel a drag", keys: "escape" },
  Command { id: :nudge(-stride, 0), label: "Move left", keys: "left" },
  Command { id: :nudge(stride, 0), label: "Move right", keys: "right" },
  Command { id: :nudge(0, -stride), label: "Move up", keys: "up" },
  Command { id: :nudge(0, stride), label: "Move down", keys: "down" },
  Command { id: :turn(-1), label: "Turn left", keys: "q" },
  Command { id: :turn(1), label: "Turn right", keys: "e" },
  Command { id: :undo, label: "Undo", keys: "mod+z" },
  Command { id: :redo, label: "Redo", keys: "mod+shift+z" },
]

var listener = shortcuts.Listener()

// With no piece to move, the arrow keys are left to scroll the page.
live available =
  commands.filter(command => play.chosen is not none or command.id is not :nudge(_, _))

pub fn press(event: KeyEvent) {
  action = @listener.press(event, @available) else return
  match action {
    :choose(step) => play.choose_neighbor(step)
    :nudge(x, y) => play.nudge_chosen(Point { x, y })
    :turn(steps) => play.turn_chosen(steps)
    :hang => play.hang_or_take_down()
    :drop => play.choose(none)
    :undo => play.undo_move()
    :redo => play.redo_move()
  }
}
