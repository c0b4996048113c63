// The buttons below the window.
import icons { Icon }
import ../play
import ../rules/geometry { turns_in_circle }
import ./controls { IconButton, is_first_click }
import ./swatch { Swatch }

pub view Tools() {
  <section class="tools" aria-label="Tools">
    <div class="picker"><PiecePicker/></div>
    <div><PieceButtons/></div>
    <div><HistoryButtons/></div>
  </section>
}

view PiecePicker() {
  <select
    aria-label="Piece"
    value={play.chosen else -1}
    on.change={play.choose(if value < 0 { none } else { value })}
  >
    <option value="-1">"Choose a piece"</option>
    for index, piece in play.game.pieces key index {
      <option value={index}>{piece.glass.name()}</option>
    }
  </select>
  if play.chosen_piece is some(piece) {
    <span id="absorbs">
      <span class="muted wide-only">"absorbs "</span><Swatch shade={piece.glass.absorbs()}/>
    </span>
  }
}

view PieceButtons() {
  live has_no_piece = play.chosen is none
  live degrees = (play.chosen_piece?.pose.turn else 0) * 360 / turns_in_circle

  <IconButton label="Turn left" disabled={@has_no_piece} on.click={play.turn_chosen(-1)}>
    <Icon name={icons.rotate_ccw}/>
  </IconButton>
  <span id="turn" class.muted={@has_no_piece}>"{@degrees}°"</span>
  <IconButton label="Turn right" disabled={@has_no_piece} on.click={play.turn_chosen(1)}>
    <Icon name={icons.rotate_cw}/>
  </IconButton>
  <button
    class="hang"
    disabled={@has_no_piece}
    on.click={if is_first_click(event) { play.hang_or_take_down() }}
  >
    if play.chosen_piece?.is_hung() == true { "Put back" } else { "Hang" }
  </button>
}

view HistoryButtons() {
  <IconButton label="Undo" disabled={not play.history.can_undo()} on.click={play.undo_move()}>
    <Icon name={icons.undo_2}/>
  </IconButton>
  <IconButton label="Redo" disabled={not play.history.can_redo()} on.click={play.redo_move()}>
    <Icon name={icons.redo_2}/>
  </IconButton>
  <IconButton
    label="Start over"
    disabled={play.game.hung_count() == 0}
    on.click={play.start_over()}
  >
    <Icon name={icons.eraser}/>
  </IconButton>
}
