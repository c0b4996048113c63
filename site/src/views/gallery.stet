// The sketchbook, from which the player picks a sketch.
import ../play
import ../shelf
import ../studio/sketchbook { PageNumber, sketches }
import ./controls { Popup }
import ./painting { Painting }

pub view Gallery(on.close) {
  fn open(page: PageNumber) {
    play.open(page)
    on.close()
  }

  <Popup title="Sketchbook" on.close={on.close()}>
    <div class="thumbnails">
      for page in 0..sketches.size { <Thumbnail page={page} on.pick={open(page)}/> }
    </div>
  </Popup>
}

view Thumbnail(page: PageNumber, on.pick) {
  live game = shelf.game_on(page)

  <button class="plain" aria-current={page == play.page} on.click={on.pick()}>
    <Painting sketch={@game.sketch}/>
    <strong>{@game.sketch.title}</strong>
    if @game.is_finished() {
      <small class="finished">"✓ Finished"</small>
    } else if @game.hung_count() > 0 {
      <small>"{@game.matched_count()} of {@game.sketch.spots.size} spots"</small>
    } else {
      <small>"{@game.pieces.size} pieces"</small>
    }
  </button>
}
