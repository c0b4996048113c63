// What the page tests do to make a picture of their own.
import json
import test_tabs { BrowserTab, css, role }
import ../link { fragment_for }
import ./player { at, drag, open_game, slot_of, turn }
import ./referee { SavedDraft }
import ../rules/geometry { Point }
import ../rules/light { Pose }
import ../studio/picture { Picture }

pub fn make_your_own(tab: BrowserTab) {
  tab.click(role(:button, "Sketchbook"))
  tab.click("Make your own")
}

// Turns a piece that's on the table, and drags it into the hoop.
pub fn place(tab: BrowserTab, name: Str, x: Int, y: Int, degrees: Int = 0, page: Int = 0) {
  tab.type("Piece", name)
  now = turn(tab).strip_suffix("°")?.to_int() else panic("the turn is in degrees")
  button = if (degrees - now).floor_mod(360) < 180 { "Turn right" } else { "Turn left" }
  while turn(tab) != "{degrees}°" { tab.click(button) }
  drag(tab, slot_of(tab, name, page: page), at(x, y))
}

pub fn hung_at(x: Int, y: Int, turn: Int = 0) -> Pose { Pose { place: Point { x, y }, turn } }

// The ticket's example, which hangs First Boat's thin blue slab, thin brown pebble and thin blue
// wedge.
pub fn buoy(title: Str = "Buoy") -> Picture {
  poses: List<Pose> = [
    hung_at(0, 100),
    Pose {},
    Pose {},
    Pose {},
    hung_at(0, 50, turn: 3),
    hung_at(0, -150, turn: 6),
  ]
  Picture { title, handful: 0, poses }
}

pub fn link_to(title: Str) -> Text { "#{fragment_for(buoy(title: title))}" }

// First Boat with its thin blue slab in place, and its thick brown shard, thin green wedge and thin
// brown pebble astray.
pub fn muddle() -> List<Pose> {
  [hung_at(5, 132), Pose {}, hung_at(-130, -20), hung_at(0, -200), hung_at(-70, 200), Pose {}]
}

pub fn shows_figures(tab: BrowserTab) -> Bool {
  tab.count(css("#mismatch, #advice, #offer, .spots")) > 0 or tab.is_visible("Hint")
}

// Saves a draft as another tab would, which is much quicker than hanging it.
pub fn save_draft(tab: BrowserTab, picture: Picture) {
  draft = SavedDraft { handful: picture.handful, poses: picture.poses }
  tab.store(:unsent, "suncatcher-drafts", "[{json.encode(draft)}]")
}

pub fn paint_as(tab: BrowserTab, title: Str) {
  tab.type("Title", title)
  tab.click("Paint it")
}

// A tab in which Buoy's hanging has been painted with each of these titles in turn.
pub fn tab_with_painted(titles: [Str]) -> BrowserTab {
  tab = open_game()
  save_draft(tab, buoy())
  for title in titles {
    make_your_own(tab)
    paint_as(tab, title)
  }

  tab
}

// The titles under "Your own", each with its progress.
pub fn your_own(tab: BrowserTab) -> List<Text> {
  tab.click(role(:button, "Sketchbook"))
  listed = tab.texts(css(".own .plain"))
  tab.click("Close")
  listed
}

// Leaves the sketchbook closed.
pub fn remove_sketch(tab: BrowserTab, title: Str, answer: Str = "Remove") {
  tab.click(role(:button, "Sketchbook"))
  tab.click("Remove {title}")
  tab.click(css(".confirm-buttons button", text: answer))
  tab.click("Close")
}

pub fn asked_shades(tab: BrowserTab) -> List<Text> { tab.texts(css(".spots td:nth-child(2)")) }
