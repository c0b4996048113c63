// When any tab last saved, which tells a crash's recovery from another tab's work.
//
// A browser that was killed comes back with old saves. A moment after the page opens, the latest
// ones are put back, over whatever has been saved meanwhile. The page hears that as it would
// another tab's save, but only a recovery brings a time from before the page opened.
import storage
import ./play

// Times are in milliseconds.
var opened_at = Clock.now().ms()

live saved = storage.slot<Int>(
  "suncatcher-time",
  0,
  area: :unsent,
  shows_notice: false,
  on.outside_change: play.catch_up(),
)

// The time that this tab found, or last wrote.
var known = @saved.value

pub fn look_again() { @saved.read_again() }

// Call this before each save. The time never goes back, even if the clock does.
pub fn note() -> Int {
  @known = max(Clock.now().ms(), max(@opened_at, @saved.value))
  @saved.set(@known)
  @known
}

pub fn was_put_back() -> Bool {
  @saved.found is some(time) and time < @opened_at and time != @known
}
