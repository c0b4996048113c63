// What this browser remembers: which sheet is open, and each one's hanging.
import json { Json }
import storage
import ../rules/game { Game }
import ../rules/light { Pose }
import ../sheet { Sheet, first_page }
import ../studio/picture { Painted, Picture }
import ../studio/sketchbook { PageNumber, TideNumber, page_after, sketch_on, tide_on }
import ./bookmark
import ./drafts
import ./news
import ./own
import ./saved_list { parse_leniently }

data Hanging { page: PageNumber, poses: List<Pose> }
Hanging is Json

// An open sheet that isn't a page. `open_page` is then First Boat, in case this can't be read.
type Bookmark = draft(PageNumber) | own(Picture)
Bookmark is Json

data Shelf {
  open_page: PageNumber = 0,
  hangings: List<Hanging> = [],
  open_instead: Bookmark? = none,
}

Shelf is Json { is_saved = true }

fn read_shelf(text: Str) -> Shelf? { json.try_decode<Shelf>(text) else salvage(text) }

// Reads each part of a save by itself, so that one that's damaged costs none of the others.
fn salvage(text: Str) -> Shelf? {
  save = try parse_leniently(text)
  var shelf = Shelf {}
  for part in try save.root().as_object() {
    if part.name == "open_page" {
      shelf.open_page = json.try_decode<PageNumber>(part.value.json()) else continue
    } else if part.name == "open_instead" {
      shelf.open_instead = json.try_decode<Bookmark>(part.value.json())
    } else if part.name == "hangings" {
      for hanging in part.value.as_list() else json.no_items {
        shelf.hangings.push(json.try_decode<Hanging>(hanging.json()) else continue)
      }
    }
  }

  shelf
}

// Earlier versions of the page saved here. It stands in until the first save, and is never written.
live earlier =
  storage.slot("suncatcher", Shelf {}, from_text: read_shelf, on.outside_change: news.note())

// Of the browser's areas, only :unsent keeps its latest saves when the browser is killed.
live saved = storage.slot(
  "suncatcher",
  @earlier.value,
  from_text: read_shelf,
  area: :unsent,
  on.outside_change: news.note(),
)

// A tab that was frozen doesn't hear of the saves that other tabs made meanwhile.
pub fn reread_all() {
  @saved.read_again()
  bookmark.reread_bookmark()
  drafts.reread_drafts()
  own.reread_list()
}

pub fn open_sheet() -> Sheet {
  if bookmark.picture is some(picture) { return if_kept(picture) }
  match @saved.value.open_instead {
    some(:draft(handful)) => :draft(handful)
    some(:own(picture)) => if_kept(picture)
    none => :page(@saved.value.open_page)
  }
}

fn if_kept(picture: Picture) -> Sheet {
  if own.has(picture) { own_or_first(Painted.of(picture)) } else { first_page }
}

// Where Next sketch goes.
pub fn sheet_after(sheet: Sheet) -> Sheet {
  if sheet is :own(painted) { return own_or_first(own.after(painted.picture)) }
  :page(page_after(sheet.handful()))
}

fn own_or_first(painted: Painted?) -> Sheet { painted.map(it => Sheet.own(it)) else first_page }

pub fn poses_on(sheet: Sheet) -> List<Pose> {
  match sheet {
    :page(page) => poses_on_page(page)
    :draft(handful) => drafts.with_handful(handful).poses
    :own(painted) => own.poses_on(painted.picture)
  }
}

fn poses_on_page(page: PageNumber) -> List<Pose> {
  var found = @saved.value.hangings.filter(hanging => hanging.page == page)

  // Only a damaged save has several, and then one that doesn't fit mustn't hide one that does.
  if found.size > 1 {
    found.retain(hanging => hanging.poses.size == sketch_on(page).pieces.size)
  }

  found.first()?.poses else []
}

// The tide on which a piece was last moved.
pub fn latest_tide() -> TideNumber {
  @saved.value.hangings.filter_map(hanging => tide_on(hanging.page)).last() else 1
}

pub fn game_on(sheet: Sheet) -> Game { Game(sheet.sketch(), poses: poses_on(sheet)) }

pub fn bookmark_sheet(sheet: Sheet) {
  match sheet {
    :page(page) => set_bookmark(page, none)
    :draft(handful) => set_bookmark(0, :draft(handful))
    :own(painted) => set_bookmark(0, :own(painted.picture))
  }
}

fn set_bookmark(page: PageNumber, instead: Bookmark?) {
  bookmark.note(none)
  @saved.change(it => {
    it.open_page = page
    it.open_instead = instead
  })
}

// This is for a tab that opens a sketch by itself, as at a link. It leaves the shelf alone, where
// another tab may be saving a hanging.
pub fn bookmark_apart(picture: Picture) { bookmark.note(copy picture) }

pub fn keep(sheet: Sheet, poses: [Pose]) {
  match sheet {
    :page(page) => @saved.change(it => {
      it.hangings.retain(hanging => hanging.page != page)
      it.hangings.push(Hanging { page, poses })
    })
    :draft(handful) => drafts.keep(handful, poses)
    :own(painted) => own.keep(painted.picture, poses)
  }
}
