// The buttons below the window.
import icons { Icon }
import ../play
import ../rules/geometry { turns_in_circle }
import ./swatch { Swatch }

pub view Tools() {
  live has_no_piece = play.chosen is none
  live degrees = (play.chosen_piece?.pose.turn else 0) * 360 / turns_in_circle

  <section class="tools" aria-label="Tools">
    <div class="picker"><PiecePicker/></div>
    <div>
      <IconButton label="Turn left" disabled={@has_no_piece} on.click={play.turn_chosen(-1)}>
        <Icon name={icons.rotate_ccw}/>
      </IconButton>
      <span id="turn" class.muted={@has_no_piece}>"{@degrees}°"</span>
      <IconButton label="Turn right" disabled={@has_no_piece} on.click={play.turn_chosen(1)}>
        <Icon name={icons.rotate_cw}/>
      </IconButton>
      <button class="hang" disabled={@has_no_piece} on.click={play.hang_or_take_down()}>
        if play.chosen_piece?.is_hung() == true { "Put back" } else { "Hang" }
      </button>
    </div>
  </section>
}

view PiecePicker() {
  <select
    aria-label="Piece"
    value={play.chosen else -1}
    on.change={play.choose(if value < 0 { none } else { value })}
  >
    <option value="-1">"Choose a piece"</option>
    for index, piece in play.game.pieces key index {
      <option value={index}>{piece.glass.name()}</option>
    }
  </select>
  if play.chosen_piece is some(piece) {
    <span id="absorbs">
      <span class="muted wide-only">"absorbs "</span><Swatch shade={piece.glass.absorbs()}/>
    </span>
  }
}

pub view IconButton(label: Str, children: view(), ...button) {
  <button class="ghost icon" aria-label={label} data-tip={label} ...>children()</button>
}
