// What the page does after a crash.
//
// A browser that was killed comes back with old saves. A moment after the page opens, the latest
// ones are put back, over what the page has saved by itself meanwhile. That's the recovery. The
// page hears of it as it would of another tab's saves, and has two things to mend:
//   - The recovery may have erased a sketch that a link has just brought.
//   - The page may have opened on the old bookmark's sheet, or had its own bookmark erased.
import json { Json }
import storage
import ../rules/light { Pose }
import ../sheet { Sheet }
import ../studio/picture { Picture }
import ./bookmark
import ./own

// A sketch that a link has brought to this tab, and when.
data Receipt { picture: Picture, time: Int }
Receipt is Json

// These are kept for the tab, since a recovery may only come after a reload.
live receipts =
  storage.slot("suncatcher-received", List<Receipt>(), area: :session, shows_notice: false)

// When any tab last removed a sketch.
live last_removal = storage.slot<Int>("suncatcher-removed", 0, area: :unsent, shows_notice: false)

pub fn note_link(picture: Picture) {
  time = bookmark.now()
  @receipts.change(all => all.push(Receipt { picture, time }))
}

pub fn note_removal() { @last_removal.set(bookmark.now()) }

// Any change from outside may be a recovery, so this is called after each. It's given the sheet
// that the tab shows, with its hanging, and returns another if the tab should show that instead.
pub fn mend(shown: Sheet, poses: [Pose], is_player_busy: Bool) -> Sheet? {
  restore_lost_links()
  recovered_time = try take_recovered_time()
  if not (is_player_busy or came_by_link(shown, after: recovered_time)) {
    return bookmark.last_opened()
  }

  save_as_open(shown, poses)
  none
}

// If a link's sketch has gone though nothing has been removed since, a recovery erased it.
fn restore_lost_links() {
  @last_removal.read_again()
  for receipt in copy @receipts.value {
    if receipt.time > @last_removal.value { own.receive(receipt.picture) }
  }
}

// Another tab's new bookmark is later than this page's loading. Only a recovery's is earlier.
fn take_recovered_time() -> Int? {
  time = try bookmark.take_new_time()
  if time < bookmark.loaded_at { time } else { none }
}

fn came_by_link(sheet: Sheet, after: Int) -> Bool {
  sheet is :own(painted)
    and @receipts.value.any(it => it.picture == painted.picture and it.time > after)
}

// The tab stays on this sheet, so a reload has to find it too.
fn save_as_open(sheet: Sheet, poses: [Pose]) {
  :own(painted) = sheet else return bookmark.set(sheet)
  if not own.has(painted.picture) { own.add(painted.picture, poses) }
  bookmark.set_apart(painted.picture)
}
