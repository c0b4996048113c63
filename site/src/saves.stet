// What this browser remembers. This file finds the save that has any sheet's hanging, and the files
// in saves/ each have one job:
//
//   shelf      "suncatcher"              The hangings of our sketches, and part of the bookmark
//   drafts     "suncatcher-drafts"       The drafts
//   own        "suncatcher-own"          The player's own sketches, and their hangings
//   inbox      "suncatcher-link/…"       Each sketch that a link has brought, until it joins those
//   bookmark   "suncatcher-was-opened"   Which sheet is open
//   recovery   "suncatcher-received"     What to mend after a crash
//              "suncatcher-removed"
//   news                                 Whether something else has changed a save
import ./rules/game { Game }
import ./rules/light { Pose }
import ./saves/bookmark
import ./saves/drafts
import ./saves/own
import ./saves/shelf
import ./sheet { Sheet, own_or_first }
import ./studio/sketchbook { page_after }

// A tab that was frozen doesn't hear of the saves that other tabs made meanwhile. This finds them,
// and they become news.
pub fn reread_all() {
  shelf.reread_shelf()
  drafts.reread_drafts()
  own.reread_list()
  bookmark.reread_bookmark()
}

pub fn poses_on(sheet: Sheet) -> List<Pose> {
  match sheet {
    :page(page) => shelf.poses_on(page)
    :draft(handful) => drafts.with_handful(handful).poses
    :own(painted) => own.poses_on(painted.picture)
  }
}

pub fn keep(sheet: Sheet, poses: [Pose]) {
  match sheet {
    :page(page) => shelf.keep(page, poses)
    :draft(handful) => drafts.keep(handful, poses)
    :own(painted) => own.keep(painted.picture, poses)
  }
}

pub fn game_on(sheet: Sheet) -> Game { Game(sheet.sketch(), poses: poses_on(sheet)) }

// Where Next sketch goes.
pub fn sheet_after(sheet: Sheet) -> Sheet {
  if sheet is :own(painted) { return own_or_first(own.after(painted.picture)) }
  :page(page_after(sheet.handful()))
}
