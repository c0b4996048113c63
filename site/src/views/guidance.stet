// The mismatch, and what to do about it.
import ../hint
import ../play
import ./controls { is_first_click }
import ./finish { FinishButtons }

pub view Guidance() {
  live spot_count = play.shown.sketch.spots.size

  <section class="guidance">
    <p class="score">
      <span>"Mismatch " <strong id="mismatch">"{play.shown.mismatch()}"</strong></span>
      <span id="matched">"{play.shown.matched_count()} of {@spot_count} spots"</span>
    </p>
    <progress
      aria-label="Spots matched"
      max={@spot_count}
      value={play.shown.matched_count()}
    ></progress>
    <div class="advice" tabindex="-1"><Advice/><Offer/></div>
  </section>
}

view Advice() {
  <p id="advice" role="status">
    if play.is_sunny {
      "Every spot matches, and the sun is out."
    } else if play.shown.all_spots_match() {
      "That's it. Let go!"
    } else if play.advice is some(advice) {
      "Take down the " <strong>{play.shown.pieces[advice.index].glass.name()}</strong>
      ", and the mismatch falls to {advice.mismatch_after}."
    } else if play.shown.hung_count() == 0 {
      "Drag glass into the hoop, and layer it until every ring is filled with its own color."
    } else {
      "No piece would be better taken down. Try moving, turning or adding one."
    }
  </p>

  // The second half of a double click would act on advice that hasn't been read.
  if play.is_sunny {
    <FinishButtons/>
  } else if play.advice is not none {
    <button on.click={if is_first_click(event) { play.follow_advice() }}>
      "Take it down"
    </button>
  } else {
    <button on.click={if is_first_click(event) { hint.give() }}>
      "Hint"
    </button>
  }
}

view Offer() {
  <p id="offer" role="status">
    if play.offer is some(offer) {
      "Or take down {offer.count()} pieces, for a mismatch of {offer.mismatch_after}."
    }
  </p>
  if play.offer is not none {
    <button on.click={if is_first_click(event) { play.take_offer() }}>
      "Take them down"
    </button>
  }
}
