// What the page tests do to make a picture of their own.
import test_tabs { BrowserTab, css, role }
import ./player { at, drag, slot_of, turn }
import ./rules/geometry { Point }
import ./rules/light { Pose }
import ./studio/picture { Picture }

pub fn make_your_own(tab: BrowserTab) {
  tab.click(role(:button, "Sketchbook"))
  tab.click("Make your own")
}

// Turns a piece that's on the table, and drags it into the hoop.
pub fn place(tab: BrowserTab, name: Str, x: Int, y: Int, degrees: Int = 0, page: Int = 0) {
  tab.type("Piece", name)
  now = turn(tab).strip_suffix("°")?.to_int() else panic("the turn is in degrees")
  button = if (degrees - now).floor_mod(360) < 180 { "Turn right" } else { "Turn left" }
  while turn(tab) != "{degrees}°" { tab.click(button) }
  drag(tab, slot_of(tab, name, page: page), at(x, y))
}

pub fn hung_at(x: Int, y: Int, turn: Int = 0) -> Pose { Pose { place: Point { x, y }, turn } }

// The ticket's example, which hangs First Boat's thin blue slab, thin brown pebble and thin blue wedge.
pub fn buoy(title: Str = "Buoy") -> Picture {
  poses: List<Pose> = [hung_at(0, 100), Pose {}, Pose {}, Pose {}, hung_at(0, 50, turn: 3), hung_at(0, -150, turn: 6)]
  Picture { title, handful: 0, poses }
}

pub fn shows_figures(tab: BrowserTab) -> Bool {
  tab.count(css("#mismatch, #advice, .spots")) > 0 or tab.is_visible("Hint")
}
