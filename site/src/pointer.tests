import test_tabs { css, wait }
import ./studio/sketchbook { sketch_on }
import ./testing/player {
  at, carry, color_in_room, drag, hang, hung_count, is_about, mismatch, open_game, pixel, point,
  press_all, slot_of, title, turn,
}
import ./testing/saves { save_elsewhere }

with test_tabs

test "dragged glass tints the window, and overlaps look the same whichever was hung first" {
  set_time_limit(120s)
  tab = open_game()
  hang(tab, "thin blue slab", at(-60, 0))
  expect is_about(color_in_room(tab, at(-60, 0)), 131, 199, 235, 16)
  hang(tab, "thin brown pebble", at(-60, 0))
  overlap = color_in_room(tab, at(-60, 0))
  expect is_about(overlap, 111, 131, 94, 24)

  drag(tab, at(-60, 0), at(0, 500))
  drag(tab, at(-60, 0), at(0, 500))
  expect hung_count(tab) == 0
  hang(tab, "thin brown pebble", at(-60, 0))
  hang(tab, "thin blue slab", at(-60, 0))
  expect color_in_room(tab, at(-60, 0)) == overlap
}

test "a small piece can be pulled out from under a large one" {
  tab = open_game()
  hang(tab, "thin brown pebble", at(-60, 0))
  hang(tab, "thin blue slab", at(-60, 0))
  drag(tab, at(-60, 0), at(400, 0))
  expect hung_count(tab) == 1
  expect is_about(color_in_room(tab, at(-60, 0)), 131, 199, 235, 16)
}

test "a piece that hangs down over the table can be picked up by that end" {
  tab = open_game()
  hang(tab, "thin blue slab", at(90, 250))
  press_all(tab, "e e e e escape")

  // This is well clear of the frosted wedge, but on its patch of the table.
  drag(tab, at(100, 380), at(100, 380))
  expect tab.value("Piece") == "0"
}

test "an interrupted touch moves nothing, and a second finger doesn't steal the piece" {
  tab = open_game()
  canvas = css("#window")
  slab = pixel(tab, slot_of(tab, "thin blue slab"))
  pebble = pixel(tab, slot_of(tab, "thin brown pebble"))
  middle = pixel(tab, at(0, 0))
  tab.finger_down(canvas, slab.x, slab.y)
  tab.finger_move(canvas, middle.x, middle.y)
  tab.cancel_touch()
  expect hung_count(tab) == 0

  tab.finger_down(canvas, slab.x, slab.y)
  tab.finger_down(canvas, pebble.x, pebble.y, finger: 2)
  tab.finger_up(finger: 2)
  tab.finger_move(canvas, middle.x, middle.y)
  tab.finger_up()
  expect hung_count(tab) == 1
  expect is_about(color_in_room(tab, at(0, 0)), 131, 199, 235, 16)
}

test "dragging the knob turns a piece about its middle" {
  tab = open_game()
  hang(tab, "thick frosted wedge", at(49, -87))
  expect turn(tab) == "315°"

  // The sail's tip is 160 from its middle and 21 degrees left of upright, and the knob is 30
  // further.
  drag(tab, at(-125, -164), at(-19, -264))
  expect turn(tab) == "0°"
  expect mismatch(tab) == 158 - 6 - 6
}

test "the wheel turns a piece a step at a time, even while it's carried" {
  tab = open_game()
  carry(tab, slot_of(tab, "thin blue slab"), at(0, 0))
  expect turn(tab) == "30°"
  tab.scroll_by(css("#window"), 0.0, -120.0)
  tab.pointer_up()
  expect turn(tab) == "15°" and hung_count(tab) == 1
  tab.scroll_by(css("#window"), 0.0, 25.0)
  expect turn(tab) == "15°"
  tab.scroll_by(css("#window"), 0.0, 25.0)
  expect turn(tab) == "30°"
}

test "the wheel goes on turning the piece that it began on" {
  tab = open_game()
  hang(tab, "thin brown pebble", at(0, 130))
  tab.press("n")
  point(tab, at(5, 130))
  for _ in 0..3 { tab.scroll_by(css("#window"), 0.0, 120.0) }
  expect tab.value("Piece") == "4" and turn(tab) == "90°"
}

test "the wheel doesn't turn a piece that has since left the pointer" {
  tab = open_game()
  hang(tab, "thin brown pebble", at(0, 130))
  point(tab, at(5, 130))
  point(tab, at(0, 130))

  // The wheel is turned at the canvas's middle, where the pointer already is.
  press_all(tab, "h n n")
  expect tab.value("Piece") == "0" and turn(tab) == "30°"
  tab.scroll_by(css("#window"), 0.0, 120.0)
  expect tab.value("Piece") == "0" and turn(tab) == "45°"
}

test "a click on bare window chooses nothing" {
  tab = open_game()
  hang(tab, "thin brown pebble", at(0, 0))
  expect tab.is_enabled("Turn left")
  point(tab, at(-250, -250))
  tab.pointer_down()
  tab.pointer_up()
  expect tab.is_disabled("Turn left") and hung_count(tab) == 1
}

test "a piece is drawn turned the way that the rules turn it" {
  tab = open_game()

  // At 60 degrees clockwise, the shard's right end reaches down to the spot at (26, 104).
  hang(tab, "thick brown shard", at(-30, 10))
  expect mismatch(tab) == 158 - 36
  expect is_about(color_in_room(tab, at(26, 104)), 183, 111, 41, 24)
}

test "an upright piece that's dropped near its place slips into it" {
  tab = open_game()
  bare = color_in_room(tab, at(0, 245))
  tab.type("Piece", "thin blue slab")
  tab.click("Turn left")
  tab.click("Turn left")

  // Where it's dropped, the slab would reach below y = 245, and in its place it doesn't.
  hang(tab, "thin blue slab", at(5, 132 + 19))
  expect color_in_room(tab, at(0, 245)) == bare and mismatch(tab) == 158 - 24
}

test "opening a sketch with fewer pieces forgets the piece that was hovered or held" {
  set_time_limit(120s)
  is_held = each(false, true)
  tab = open_game()
  save_elsewhere(tab, 5, sketch_on(5).pieces.map(piece => piece.pose))
  tab.reload()

  // A click shows that the pointer is over The Harbor's last piece, a spare that's on the sill.
  last = at(-260, 300)
  drag(tab, last, last)
  expect tab.value("Piece") == "14"
  if is_held { tab.pointer_down() } else { point(tab, last + at(2, 0)) }
  cursor = css(if is_held { "#window.grabbing" } else { "#window.can-grab" })
  expect tab.count(cursor) == 1

  // The sketchbook's dialog would end the hover by itself, but this button leaves the pointer be.
  tab.press_in("Next sketch", "enter")
  wait(1s)
  expect title(tab) == "Tide 1 13 pieces, 3 spare" and tab.count(cursor) == 0
  if is_held { tab.pointer_up() }
  expect hung_count(tab) == 0 and tab.is_disabled("Hang")
}
