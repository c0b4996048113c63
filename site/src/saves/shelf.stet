// The save that has the hangings of our sketches, and part of the bookmark.
import json { Json }
import storage
import ../rules/light { Pose }
import ../studio/picture { Picture }
import ../studio/sketchbook { PageNumber, TideNumber, sketch_on, tide_on }
import ./news
import ./saved_list { parse_leniently }

data Hanging { page: PageNumber, poses: List<Pose> }
Hanging is Json

// An open sheet that isn't a page.
internal type Bookmark = draft(PageNumber) | own(Picture)
Bookmark is Json

data Shelf {
  open_page: PageNumber = 0,
  hangings: List<Hanging> = [],
  open_instead: Bookmark? = none,
}

Shelf is Json { is_saved = true }

fn read_shelf(text: Str) -> Shelf? { json.try_decode<Shelf>(text) else salvage(text) }

// Reads each part of a save by itself, so that one that's damaged costs none of the others.
fn salvage(text: Str) -> Shelf? {
  save = try parse_leniently(text)
  var shelf = Shelf {}
  for part in try save.root().as_object() {
    if part.name == "open_page" {
      shelf.open_page = json.try_decode<PageNumber>(part.value.json()) else continue
    } else if part.name == "open_instead" {
      shelf.open_instead = json.try_decode<Bookmark>(part.value.json())
    } else if part.name == "hangings" {
      for hanging in part.value.as_list() else json.no_items {
        shelf.hangings.push(json.try_decode<Hanging>(hanging.json()) else continue)
      }
    }
  }

  shelf
}

// A browser may still hold a shelf in its ordinary storage. That stands in until the first save,
// and is never written.
live earlier =
  storage.slot("suncatcher", Shelf {}, from_text: read_shelf, on.outside_change: news.note())

// Of the browser's areas, only :unsent keeps its latest saves when the browser is killed.
live saved = storage.slot(
  "suncatcher",
  @earlier.value,
  from_text: read_shelf,
  area: :unsent,
  on.outside_change: news.note(),
)

pub fn reread_shelf() { @saved.read_again() }

pub fn poses_on(page: PageNumber) -> List<Pose> {
  var found = @saved.value.hangings.filter(hanging => hanging.page == page)

  // Only a damaged save has several, and then one that doesn't fit mustn't hide one that does.
  if found.size > 1 {
    found.retain(hanging => hanging.poses.size == sketch_on(page).pieces.size)
  }

  found.first()?.poses else []
}

pub fn keep(page: PageNumber, poses: [Pose]) {
  @saved.change(it => {
    it.hangings.retain(hanging => hanging.page != page)
    it.hangings.push(Hanging { page, poses })
  })
}

// The tide on which a piece was last moved.
pub fn latest_tide() -> TideNumber {
  @saved.value.hangings.filter_map(hanging => tide_on(hanging.page)).last() else 1
}

// These are for bookmark.stet, which says what they mean together.
internal live open_page = @saved.value.open_page
internal live open_instead = @saved.value.open_instead

internal fn set_open(page: PageNumber, instead: Bookmark?) {
  @saved.change(it => {
    it.open_page = page
    it.open_instead = instead
  })
}
