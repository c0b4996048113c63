import icons { Icon }
import ../sound
import ./controls { IconButton, is_first_click }
import ./gallery { Gallery }
import ./help { Help }

pub view Masthead() {
  var shows_help = false
  var shows_gallery = false

  <header>
    <h1>"Sea Glass Suncatcher"</h1>
    <IconButton label="Sketchbook" on.click={@shows_gallery = true}>
      <Icon name={icons.book_open}/>
    </IconButton>
    <IconButton
      label={if sound.is_on { "Turn the sound off" } else { "Turn the sound on" }}
      on.click={if is_first_click(event) { sound.toggle() }}
    >
      <Icon name={if sound.is_on { icons.volume_2 } else { icons.volume_x }}/>
    </IconButton>
    <IconButton label="How to play" on.click={@shows_help = true}>
      <Icon name={icons.circle_question_mark}/>
    </IconButton>
  </header>
  if @shows_gallery { <Gallery on.close={@shows_gallery = false}/> }
  if @shows_help { <Help on.close={@shows_help = false}/> }
}
