// The sketchbook, from which the player picks a sketch.
import widgets/dialog
import ../play
import ../saves
import ../saves/own
import ../saves/shelf
import ../sheet { Sheet }
import ../studio/picture { Painted, Picture }
import ../studio/sketchbook { TideNumber, drawn_count, page_of_tide, tide_count, tide_on }
import ./controls { Popup }
import ./painting { Painting }
import ./sharing { CopyLink }

pub view Gallery(on.close) {
  fn open(sheet: Sheet) {
    play.open(sheet)
    on.close()
  }

  <Popup title="Sketchbook" on.close={on.close()}>
    <div class="thumbnails">
      for page in 0..drawn_count {
        <Thumbnail sheet={:page(page)} on.pick={open(:page(page))}/>
      }
    </div>
    <TidePicker on.pick={open(:page(page_of_tide(value)))}/>
    <h3>"Your own"</h3>
    <div class="invitation">
      <p>"Hang a picture with the glass that's on your table, and paint it for a friend."</p>
      <button on.click={open(:draft(play.sheet.handful()))}>"Make your own"</button>
    </div>
    <OwnSketches on.pick={open(:own(value))}/>
  </Popup>
}

view OwnSketches(on.pick: Painted) {
  var listed = 6

  // Each takes a moment to paint, so a long list fills in while the sketchbook is in use.
  task list_the_rest {
    run while @listed < own.pictures.size

    loop {
      _ = await Window.next_frame()
      @listed += 1
    }
  }

  <div class="thumbnails own" tabindex="-1">
    for picture in own.pictures[..min(@listed, own.pictures.size)] key picture {
      <OwnSketch picture={picture} on.pick={on.pick(value)}/>
    }
  </div>
}

view OwnSketch(picture: Picture, on.pick: Painted) {
  live painted = Painted.of(picture)

  fn ask_to_remove() {
    is_sure = await dialog.confirm(
      "Remove “{picture.title}”?",
      detail: "This browser will forget the sketch and its hanging.",
      accept: "Remove",
      is_destructive: true,
    )

    if is_sure { play.remove_own(picture) }
  }

  if @painted is some(painted) {
    <div class="own-sketch">
      <Thumbnail sheet={:own(painted)} on.pick={on.pick(painted)}/>
      <CopyLink picture={picture}/>
      <button
        class="ghost small"
        aria-label="Remove {picture.title}"
        on.click={await ask_to_remove()}
      >
        "Remove"
      </button>
    </div>
  }
}

view Thumbnail(sheet: Sheet, on.pick) {
  live game = saves.game_on(sheet)

  <button class="plain" aria-current={sheet == play.sheet} on.click={on.pick()}>
    <Painting sketch={@game.sketch}/>
    <strong>{@game.sketch.title}</strong>
    if @game.all_spots_match() {
      <small class="finished">"✓ Finished"</small>
    } else if @game.hung_count() > 0 {
      <small>"{@game.matched_count()} of {@game.sketch.spots.size} spots"</small>
    } else {
      <small>"{@game.pieces.size} pieces"</small>
    }
  </button>
}

view TidePicker(on.pick: TideNumber) {
  var number: TideNumber? = tide_on(play.sheet.handful()) else shelf.latest_tide()

  <form class="tides" on.submit={if @number is some(picked) { on.pick(picked) }}>
    <p>"Each of {tide_count} tides brings new glass, and another harbor."</p>
    <label>"Tide" <input inputmode="numeric" value={edit @number}/></label>
    <button disabled={@number is none}>"Comb the beach"</button>
  </form>
}
