// When any tab last opened a sheet, which tells a crash's recovery from another tab's work.
//
// A browser that was killed comes back with old saves. A moment after the page opens, the latest
// ones are put back, over what the page has saved by itself meanwhile. The page hears that as it
// would another tab's save, but only a recovery brings a time from before the page opened.
import json { Json }
import storage
import ../studio/picture { Picture }
import ./news

// Times are in milliseconds. A picture here overrides the shelf's bookmark.
data Opened { time: Int = 0, picture: Picture? = none }
Opened is Json

live saved = storage.slot(
  "suncatcher-was-opened",
  Opened {},
  area: :unsent,
  shows_notice: false,
  on.outside_change: news.note(),
)

var loaded_at = Clock.now().ms()

// The time that this tab last found or wrote there.
var known = @saved.value.time

pub live picture = @saved.value.picture

pub fn reread_bookmark() { @saved.read_again() }

// This never goes back, even if the clock does.
pub fn now() -> Int { max(Clock.now().ms(), max(@loaded_at, @saved.value.time)) }

pub fn note(instead: Picture?) {
  @known = now()
  @saved.set(Opened { time: @known, picture: instead })
}

// If a recovery has come since this was last asked, it returns the time that was put back.
pub fn take_recovery() -> Int? {
  time = @saved.value.time
  is_recovery = time != @known and time < @loaded_at
  @known = time
  if is_recovery { time } else { none }
}
