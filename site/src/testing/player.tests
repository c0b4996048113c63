// What the page tests do and look at, in the hoop's own coordinates.
import math { tau }
import test_tabs { BrowserTab, TestColor, css, open_blank_tab, open_tab, role, wait }
import ../rules/light { Piece, Pose }
import ../stage { Stage, edge_of }
import ../studio/sketchbook { sketch_on }
import ../vector { Vector }

pub fn open_game() -> BrowserTab {
  tab = open_tab("/")
  tab.set_frame_rate(4)
  tab
}

pub fn open_phone(width: Int, height: Int) -> BrowserTab {
  tab = open_blank_tab()
  tab.add_touch_screen()
  tab.set_frame_rate(4)
  tab.resize(width, height)
  tab.visit("/")
  tab
}

pub fn stage_in(tab: BrowserTab) -> Stage {
  box = tab.bounding_box(css("#window"))
  Stage(box.width, box.height)
}

pub fn at(x: Int, y: Int) -> Vector { Vector { x: F64(x), y: F64(y) } }
pub fn pixel(tab: BrowserTab, point: Vector) -> Vector { stage_in(tab).on_screen(point) }

pub fn pixels(tab: BrowserTab, points: [Vector]) -> List<Vector> {
  stage = stage_in(tab)
  points.map(point => stage.on_screen(point))
}

// Where the piece of this name lies while it's on the table.
pub fn slot_of(tab: BrowserTab, name: Str, page: Int = 0) -> Vector {
  sketch = sketch_on(page)
  index = sketch.pieces.find_where(piece => piece.glass.name() == name) else panic("no such piece")
  stage_in(tab).slot(index, sketch.pieces.size).middle
}

pub fn point(tab: BrowserTab, to: Vector) {
  target = pixel(tab, to)
  tab.point_at(css("#window"), target.x, target.y)
}

// Begins a drag, and leaves the button down.
pub fn carry(tab: BrowserTab, from: Vector, to: Vector) {
  point(tab, from)
  tab.pointer_down()
  point(tab, to)
}

pub fn drag(tab: BrowserTab, from: Vector, to: Vector) {
  carry(tab, from, to)
  tab.pointer_up()
}

// A drag by touch. Both ends are in the screen's pixels.
pub fn swipe(tab: BrowserTab, from: Vector, to: Vector) {
  tab.finger_down(css("#window"), from.x, from.y)
  tab.finger_move(css("#window"), to.x, to.y)
  tab.finger_up()
}

pub fn press_all(tab: BrowserTab, keys: Str) {
  for key in keys.words() { tab.press(key) }
}

// Hangs the next piece in the middle of the hoop.
pub fn hang_one(tab: BrowserTab) { press_all(tab, "n h") }

pub fn hang(tab: BrowserTab, name: Str, to: Vector) { drag(tab, slot_of(tab, name), to) }

// Turns a piece that's on the table, and drags it into the hoop.
pub fn place(tab: BrowserTab, name: Str, x: Int, y: Int, degrees: Int = 0, page: Int = 0) {
  tab.type("Piece", name)
  now = turn(tab).strip_suffix("°")?.to_int() else panic("the turn is in degrees")
  button = if (degrees - now).floor_mod(360) < 180 { "Turn right" } else { "Turn left" }
  while turn(tab) != "{degrees}°" { tab.click(button) }
  drag(tab, slot_of(tab, name, page: page), at(x, y))
}

// Turns each piece of the picture upright, and drags it to where the painter had it.
pub fn finish(tab: BrowserTab, page: Int = 0) {
  for piece in sketch_on(page).pieces {
    place = piece.pose.place else continue
    tab.type("Piece", piece.glass.name())
    turn_upright(tab)
    drag(tab, slot_of(tab, piece.glass.name(), page: page), Vector.at(place))
  }
}

pub fn turn_upright(tab: BrowserTab) {
  button = if turn(tab).char_count() > 3 { "Turn right" } else { "Turn left" }
  while turn(tab) != "0°" { tab.click(button) }
}

pub fn open_sketch(tab: BrowserTab, name: Str) {
  tab.click(role(:button, "Sketchbook"))
  tab.click(css(".thumbnails .plain", showing: name))
}

pub fn title(tab: BrowserTab) -> Text { tab.texts(css("figcaption"))[0] }
pub fn mismatch(tab: BrowserTab) -> Int? { tab.texts(css("#mismatch"))[0].to_int() }
pub fn turn(tab: BrowserTab) -> Text { tab.texts(css("#turn"))[0] }
pub fn advice(tab: BrowserTab) -> Text { tab.texts(css("#advice"))[0] }
pub fn offer(tab: BrowserTab) -> Text { tab.texts(css("#offer"))[0] }

pub fn hung_count(tab: BrowserTab) -> Int? {
  tab.name_of(css("#window")).split(' ').list().filter_map(word => word.to_int()).first()
}

// Waits for the glass to come to rest, and then reads a pixel.
pub fn color_in_room(tab: BrowserTab, spot: Vector) -> TestColor {
  wait(1s)
  target = pixel(tab, spot)
  tab.color_at(css("#window"), target.x, target.y)
}

pub fn color_in_sketch(tab: BrowserTab, x: F64, y: F64) -> TestColor {
  width = tab.bounding_box(css(".painting")).width
  tab.color_at(css(".painting"), width * (0.5 + x / 590.0), width * (0.5 + y / 590.0))
}

// The tolerance allows for the grain of the paper or the glass.
pub fn is_about(color: TestColor, red: Int, green: Int, blue: Int, tolerance: Int) -> Bool {
  [color.r - red, color.g - green, color.b - blue].all(gap => gap.abs() <= tolerance)
}

pub type Ring = no_ring | thin_ring | bold_ring

// The red ring on the piece of First Boat's handful at this index, which hangs in this pose. Only a
// bold one reaches 2 beyond the edge.
pub fn ring_on(tab: BrowserTab, index: Int, pose: Pose) -> Ring {
  edge = edge_of(Piece { ..sketch_on(0).pieces[index], pose })
  beyond = List.filled_by(
    12,
    i => edge[i + 1] + Vector.polar(2.0, (edge[i + 2] - edge[i]).angle() - tau / 4.0),
  )
  wait(1s)
  if has_red(tab, beyond) {
    :bold_ring
  } else if has_red(tab, edge[..12]) {
    :thin_ring
  } else {
    :no_ring
  }
}

fn has_red(tab: BrowserTab, points: [Vector]) -> Bool {
  pixels(tab, points).any(it => is_about(tab.color_at(css("#window"), it.x, it.y), 216, 67, 42, 20))
}
