// What stands in for the sketch and the advice while the player makes a picture.
import ../play
import ../rules/sketch { Sketch }
import ../saves/drafts
import ../studio/picture { Picture, Refusal, longest_title, paint }
import ../studio/sketchbook { PageNumber }
import ./painting { PinnedSketch }

data Refused { draft: Picture, reason: Refusal }

pub view Drafting(handful: PageNumber) {
  var refused: Refused? = none
  live title = drafts.with_handful(handful).title
  live shown = Picture { title: @title, handful, poses: play.shown.poses() }

  fn paint_it() {
    draft = copy @shown
    play.let_go()
    painted = paint(draft) catch reason {
      @refused = Refused { draft, reason }
      if reason is :near_rim(index) | :no_room(index) { play.choose(index) }
      return
    }

    play.open_own(painted, draft.poses)
  }

  <PinnedSketch sketch={Sketch(play.game.sketch.title, play.game.pieces, [])}/>
  <form class="drafting" on.submit={paint_it()}>
    <input
      aria-label="Title"
      placeholder="Title"
      autocomplete="off"
      value={@title}
      on.input={drafts.retitle(handful, value)}
    />
    <button class="primary">"Paint it"</button>
    <p id="draft-note" role="status">
      // A reason is only given for as long as it's about what's shown.
      if @refused is some(latest) and latest.draft == @shown {
        <strong>{explained(latest.reason)}</strong>
      } else {
        "Hang three pieces or more, and give your picture a title."
      }
    </p>
  </form>
}

fn explained(reason: Refusal) -> Text {
  match reason {
    :bad_title => "Give it a title of 1 to {longest_title} characters."
    :too_few_pieces => "Hang at least three pieces."
    :near_rim(index) => "The {name_of(index)} is too near the rim."
    :no_room(index) => "There's no room for a spot on the {name_of(index)}. Uncover more of it."
  }
}

fn name_of(index: Int) -> Text { play.game.pieces[index].glass.name() }
