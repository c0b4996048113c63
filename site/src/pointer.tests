import test_tabs { css }
import ./player { at, color_in_room, drag, hang, hung_count, is_about, open_game, pixel, slot_of }

with test_tabs

test "dragged glass tints the window, and overlaps look the same whichever was hung first" {
  tab = open_game()
  hang(tab, "thin blue slab", at(-60, 0))
  expect is_about(color_in_room(tab, at(-60, 0)), 131, 199, 235, 16)
  hang(tab, "thin brown pebble", at(-60, 0))
  overlap = color_in_room(tab, at(-60, 0))
  expect is_about(overlap, 111, 131, 94, 24)

  drag(tab, at(-60, 0), at(0, 500))
  drag(tab, at(-60, 0), at(0, 500))
  expect hung_count(tab) == 0
  hang(tab, "thin brown pebble", at(-60, 0))
  hang(tab, "thin blue slab", at(-60, 0))
  expect color_in_room(tab, at(-60, 0)) == overlap
}

test "a small piece can be pulled out from under a large one" {
  tab = open_game()
  hang(tab, "thin brown pebble", at(-60, 0))
  hang(tab, "thin blue slab", at(-60, 0))
  drag(tab, at(-60, 0), at(400, 0))
  expect hung_count(tab) == 1
  expect is_about(color_in_room(tab, at(-60, 0)), 131, 199, 235, 16)
}

test "an interrupted touch moves nothing, and a second finger doesn't steal the piece" {
  tab = open_game()
  canvas = css("#window")
  slab = pixel(tab, slot_of(tab, "thin blue slab"))
  pebble = pixel(tab, slot_of(tab, "thin brown pebble"))
  middle = pixel(tab, at(0, 0))
  tab.finger_down(canvas, slab.x, slab.y)
  tab.finger_move(canvas, middle.x, middle.y)
  tab.cancel_touch()
  expect hung_count(tab) == 0

  tab.finger_down(canvas, slab.x, slab.y)
  tab.finger_down(canvas, pebble.x, pebble.y, finger: 2)
  tab.finger_up(finger: 2)
  tab.finger_move(canvas, middle.x, middle.y)
  tab.finger_up()
  expect hung_count(tab) == 1
  expect is_about(color_in_room(tab, at(0, 0)), 131, 199, 235, 16)
}
