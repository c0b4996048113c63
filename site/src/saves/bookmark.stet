// Which sheet was last opened in any tab, and when. A reload opens that sheet.
//
// It's saved in three places, and the first of these that holds anything is the answer:
//   1. `Opened.picture`, a sketch that a tab opened by itself, as at a link.
//   2. The shelf's `open_instead`, a draft or a sketch of their own that the player opened.
//   3. The shelf's `open_page`. Beside an `open_instead` it's First Boat, in case that's damaged.
import json { Json }
import storage
import ../sheet { Sheet, first_page, own_or_first }
import ../studio/picture { Painted, Picture }
import ./news
import ./own
import ./shelf

// Times are in milliseconds.
data Opened { time: Int = 0, picture: Picture? = none }
Opened is Json

live saved = storage.slot(
  "suncatcher-was-opened",
  Opened {},
  area: :unsent,
  shows_notice: false,
  on.outside_change: news.note(),
)

internal var loaded_at = Clock.now().ms()

// The time that this tab last found or wrote there.
var known_time = @saved.value.time

pub fn reread_bookmark() { @saved.read_again() }

pub fn last_opened() -> Sheet {
  if @saved.value.picture is some(picture) { return if_kept(picture) }
  match shelf.open_instead {
    some(:draft(handful)) => :draft(handful)
    some(:own(picture)) => if_kept(picture)
    none => :page(shelf.open_page)
  }
}

fn if_kept(picture: Picture) -> Sheet {
  if own.has(picture) { own_or_first(Painted.of(picture)) } else { first_page }
}

// This is for a sheet that the player opens. It clears the first place, which would hide the
// others.
pub fn set(sheet: Sheet) {
  save_opened(none)
  match sheet {
    :page(page) => shelf.set_open(page, none)
    :draft(handful) => shelf.set_open(0, :draft(handful))
    :own(painted) => shelf.set_open(0, :own(painted.picture))
  }
}

// This is for a sketch that a tab opens by itself. It leaves the shelf alone, where another tab may
// be saving a hanging.
pub fn set_apart(picture: Picture) { save_opened(copy picture) }

fn save_opened(picture: Picture?) {
  @known_time = now()
  @saved.set(Opened { time: @known_time, picture })
}

// This never goes back, even if the clock does.
internal fn now() -> Int { max(Clock.now().ms(), max(@loaded_at, @saved.value.time)) }

// The time that something other than this tab has saved, if there's a new one since the last call.
internal fn take_new_time() -> Int? {
  time = @saved.value.time
  if replace(edit @known_time, time) == time { none } else { time }
}
