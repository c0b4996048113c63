// What's offered once every spot matches.
import browser
import icons { Icon }
import widgets/toasts
import ../play
import ../saves
import ./controls { IconButton, is_first_click }

pub view FinishButtons() {
  <IconButton label="Save a picture" on.click={await save_picture()}>
    <Icon name={icons.download}/>
  </IconButton>
  <button
    class="primary"
    on.click={if is_first_click(event) { play.open(saves.sheet_after(play.sheet)) }}
  >
    "Next sketch"
  </button>
}

fn save_picture() {
  name = "{play.game.sketch.title}.png"
  if await document.element("canvas#window").blob("image/png") is some(picture) {
    Files.download(File([picture], name))
  } else {
    toasts.show("This browser couldn't make the picture.", kind: :error)
  }
}
