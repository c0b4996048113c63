import icons { Icon }
import ./controls { IconButton }
import ./help { Help }

pub view Masthead() {
  var shows_help = false

  <header>
    <h1>"Sea Glass Suncatcher"</h1>
    <IconButton label="How to play" on.click={@shows_help = true}>
      <Icon name={icons.circle_question_mark}/>
    </IconButton>
  </header>
  if @shows_help { <Help on.close={@shows_help = false}/> }
}
