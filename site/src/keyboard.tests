import test_tabs { BrowserTab, css }
import ./rules/geometry { Point }
import ./studio/sketchbook { sketch_on }
import ./testing/player {
  at, carry, color_in_room, hang, hung_count, mismatch, open_game, press_all, turn, turn_upright,
}
import ./testing/saves { save_elsewhere, saved_place }

with test_tabs

test "the keys choose, hang, move and turn a piece" {
  tab = open_game()
  press_all(tab, "n p p h e e q")
  expect tab.texts(css("#absorbs")) == ["absorbs 2·5·11"] and turn(tab) == "60°"

  // The pebble is about 70 in radius, and the nearest spots are at (52, -104) and (26, 104).
  expect mismatch(tab) == 158
  press_all(tab, "up up up up up right right right")
  expect tab.texts(css(".spots tbody tr"))[2] == "3 Sun 4·7·13 2·5·11 Too pale 6"
  press_all(tab, "down left left")
  expect mismatch(tab) == 158
}

test "Escape cancels a drag" {
  tab = open_game()
  hang(tab, "thin brown pebble", at(156, -130))
  carry(tab, at(156, -130), at(0, 0))
  expect mismatch(tab) == 158
  tab.press("escape")
  tab.pointer_up()
  expect mismatch(tab) == 140
}

test "the help gives each tint's numbers, and the keys do nothing behind it" {
  tab = open_game()
  tab.press("n")
  tab.click("How to play")
  expect tab.texts(css(".tints li"))
    == ["7·2·5 green", "2·5·11 brown", "8·3·1 blue", "1·1·1 frosted"]
  tab.press("h")
  tab.click("Close")
  expect hung_count(tab) == 0
}

test "the arrow keys can't push a piece out of the hoop" {
  set_time_limit(120s)
  tab = open_game()
  tab.press("n")
  for _ in 0..30 { tab.press("down") }
  expect hung_count(tab) == 1 and mismatch(tab) == 158 - 12
}

fn press_times(tab: BrowserTab, key: Str, times: Int) {
  for _ in 0..times { tab.press(key) }
}

fn hang_upright(tab: BrowserTab, name: Str) {
  tab.type("Piece", name)
  turn_upright(tab)
  tab.click("Hang")
}

test "an arrow key slips a piece into its hint's outline, as one move" {
  set_time_limit(120s)
  (tab, name) = (open_game(), "thin brown pebble")
  tab.type("Piece", name)
  tab.click("Hint")
  hang_upright(tab, name)
  press_times(tab, "right", 10)
  press_times(tab, "up", 12)
  expect saved_place(tab, name) == Point { x: 100, y: -120 }

  // The outline shades what's inside it. Each color is read from the same point of the pebble.
  shaded = color_in_room(tab, at(105, -150))
  tab.press("up")
  expect saved_place(tab, name) == Point { x: 98, y: -127 } and mismatch(tab) == 122
  expect color_in_room(tab, at(103, -157)).r > shaded.r + 8
  tab.click("Undo")
  expect saved_place(tab, name) == Point { x: 100, y: -120 }
}

test "an arrow key doesn't slip a piece that's turned another way" {
  set_time_limit(120s)
  (tab, name) = (open_game(), "thin brown pebble")
  tab.type("Piece", name)
  tab.click("Hang")
  press_times(tab, "right", 10)
  press_times(tab, "up", 13)
  expect turn(tab) == "45°" and saved_place(tab, name) == Point { x: 100, y: -130 }
}

test "a piece slips from exactly 5 across, and the next key moves it a full 10" {
  set_time_limit(120s)
  (tab, name) = (open_game(), "thin blue slab")
  hang_upright(tab, name)
  press_times(tab, "down", 13)
  expect saved_place(tab, name) == Point { x: 5, y: 132 }
  tab.press("left")
  expect saved_place(tab, name) == Point { x: -5, y: 132 }
  tab.press("right")
  expect saved_place(tab, name) == Point { x: 5, y: 132 }
}

test "a piece doesn't slip from 6 across" {
  set_time_limit(120s)
  (tab, name) = (open_game(), "thin green wedge")
  hang_upright(tab, name)
  press_times(tab, "left", 7)
  press_times(tab, "up", 6)
  expect saved_place(tab, name) == Point { x: -70, y: -60 }
  tab.press("left")
  expect saved_place(tab, name) == Point { x: -76, y: -61 }
}

test "a piece that finishes the picture can be chosen again by key, steered home and moved away" {
  set_time_limit(120s)
  (tab, name) = (open_game(), "thin blue slab")
  var poses = sketch_on(0).pieces.map(piece => piece.pose)
  poses[0].place = none
  save_elsewhere(tab, 0, poses)

  // The button that has the focus is disabled when the picture is finished.
  tab.press("n")
  tab.press_in("Hang", "enter")
  for _ in 0..13 {
    tab.press("down")
    if tab.value("Piece") == "-1" { tab.press("n") }
  }

  expect mismatch(tab) == 0 and saved_place(tab, name) == Point { x: 5, y: 132 }
  tab.press("up")
  expect saved_place(tab, name) == Point { x: 5, y: 122 }
}
