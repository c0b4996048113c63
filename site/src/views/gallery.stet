// The sketchbook, from which the player picks a sketch.
import ../play
import ../shelf
import ../studio/sketchbook {
  PageNumber, TideNumber, drawn_count, page_of_tide, tide_count, tide_on,
}
import ./controls { Popup }
import ./painting { Painting }

pub view Gallery(on.close) {
  fn open(page: PageNumber) {
    play.open(page)
    on.close()
  }

  <Popup title="Sketchbook" on.close={on.close()}>
    <div class="thumbnails">
      for page in 0..drawn_count { <Thumbnail page={page} on.pick={open(page)}/> }
    </div>
    <TidePicker on.pick={open(page_of_tide(value))}/>
  </Popup>
}

view Thumbnail(page: PageNumber, on.pick) {
  live game = shelf.game_on(page)

  <button class="plain" aria-current={page == play.page} on.click={on.pick()}>
    <Painting sketch={@game.sketch}/>
    <strong>{@game.sketch.title}</strong>
    if @game.is_finished() {
      <small class="finished">"✓ Finished"</small>
    } else if @game.hung_count() > 0 {
      <small>"{@game.matched_count()} of {@game.sketch.spots.size} spots"</small>
    } else {
      <small>"{@game.pieces.size} pieces"</small>
    }
  </button>
}

view TidePicker(on.pick: TideNumber) {
  var number: TideNumber? = tide_on(play.page) else shelf.latest_tide()

  <form class="tides" on.submit={if @number is some(picked) { on.pick(picked) }}>
    <p>"Each of {tide_count} tides brings new glass, and another harbor."</p>
    <label>"Tide" <input inputmode="numeric" value={edit @number}/></label>
    <button disabled={@number is none}>"Comb the beach"</button>
  </form>
}
