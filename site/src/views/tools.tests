import test_tabs { css }
import ../rules/geometry { Point }
import ../testing/player { at, hang, hung_count, mismatch, open_game, place, turn }
import ../testing/saves { saved_place }

with test_tabs

test "a piece can be chosen, turned, hung and put back without dragging" {
  tab = open_game()
  expect tab.is_disabled("Hang")
  tab.type("Piece", "thick brown shard")
  expect tab.texts(css("#absorbs")) == ["absorbs 4·10·22"] and turn(tab) == "60°"
  tab.click("Turn right")
  expect turn(tab) == "75°"
  tab.click("Hang")
  tab.click("Turn left")
  expect hung_count(tab) == 1 and turn(tab) == "60°"
  tab.click("Put back")
  expect hung_count(tab) == 0
}

test "a double click puts a piece back, as one move" {
  tab = open_game()
  hang(tab, "thin brown pebble", at(156, -130))
  expect mismatch(tab) == 140
  tab.double_click("Put back")
  expect hung_count(tab) == 0 and mismatch(tab) == 158
  tab.click("Undo")
  expect saved_place(tab, "thin brown pebble") == Point { x: 156, y: -130 } and mismatch(tab) == 140
}

test "a double click hangs a piece once, but turns it twice" {
  tab = open_game()
  tab.type("Piece", "thin brown pebble")
  expect turn(tab) == "45°"
  tab.double_click("Hang")
  expect saved_place(tab, "thin brown pebble") == Point {}
  tab.double_click("Turn left")
  expect turn(tab) == "15°"
}

test "hanging and putting back by separate clicks are two moves" {
  tab = open_game()
  tab.type("Piece", "thin brown pebble")
  tab.click("Hang")
  tab.click("Put back")
  expect hung_count(tab) == 0
  tab.click("Undo")
  expect hung_count(tab) == 1
  tab.click("Undo")
  expect hung_count(tab) == 0 and tab.is_disabled("Undo")
}

test "a turn slips a piece that's exactly 20 from its place, as one move, but none further off" {
  set_time_limit(120s)
  (tab, name) = (open_game(), "thin brown pebble")
  (y, slipped) = each((-111, Point { x: 98, y: -127 }), (-110, Point { x: 110, y: -110 }))
  place(tab, name, 110, y, degrees: 15)
  tab.click("Turn left")
  expect saved_place(tab, name) == slipped and turn(tab) == "0°"
  tab.click("Undo")
  expect saved_place(tab, name) == Point { x: 110, y } and turn(tab) == "15°"
}
