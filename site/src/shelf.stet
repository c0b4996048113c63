// What this browser remembers: which page of the sketchbook is open, and each page's hanging.
import json { Json }
import storage
import ./play
import ./rules/game { Game }
import ./rules/light { Pose }
import ./studio/sketchbook { PageNumber, TideNumber, sketch_on, tide_on }

data Hanging { page: PageNumber, poses: List<Pose> }
Hanging is Json

data Shelf { open_page: PageNumber = 0, hangings: List<Hanging> = [] }
Shelf is Json

// Earlier versions of the page saved here. It stands in until the first save, and is never written.
live earlier = storage.slot("suncatcher", Shelf {}, on.outside_change: play.catch_up())

// Of the browser's areas, only :unsent keeps its latest saves when the browser is killed.
live saved =
  storage.slot("suncatcher", @earlier.value, area: :unsent, on.outside_change: play.catch_up())

// A tab that was frozen doesn't hear of the saves that other tabs made meanwhile.
pub fn look_again() { @saved.read_again() }

pub fn open_page() -> PageNumber { @saved.value.open_page }

pub fn poses_on(page: PageNumber) -> List<Pose> {
  @saved.value.hangings.first_where(hanging => hanging.page == page)?.poses else []
}

// The tide on which a piece was last moved.
pub fn latest_tide() -> TideNumber {
  @saved.value.hangings.filter_map(hanging => tide_on(hanging.page)).last() else 1
}

pub fn game_on(page: PageNumber) -> Game { Game(sketch_on(page), poses: poses_on(page)) }
pub fn bookmark(page: PageNumber) { @saved.change(it => it.open_page = page) }

pub fn keep(page: PageNumber, poses: [Pose]) {
  @saved.change(it => {
    it.hangings.retain(hanging => hanging.page != page)
    it.hangings.push(Hanging { page, poses })
  })
}
