import test_tabs { css }
import ./player { at, carry, hang, hung_count, mismatch, open_game, turn }

with test_tabs

test "the keys choose, hang, move and turn a piece" {
  tab = open_game()
  for key in ["n", "p", "p", "h", "e", "e", "q"] { tab.press(key) }
  expect tab.texts(css("#absorbs")) == ["absorbs 2·5·11"] and turn(tab) == "60°"

  // The pebble is about 70 in radius, and the nearest spots are at (52, -104) and (26, 104).
  expect mismatch(tab) == 158
  for key in ["up", "up", "up", "up", "up", "right", "right", "right"] { tab.press(key) }
  expect tab.texts(css(".spots tbody tr"))[2] == "3 Sun 4·7·13 2·5·11 Too pale 6"
  for key in ["down", "left", "left"] { tab.press(key) }
  expect mismatch(tab) == 158
}

test "Escape cancels a drag" {
  tab = open_game()
  hang(tab, "thin brown pebble", at(156, -130))
  carry(tab, at(156, -130), at(0, 0))
  expect mismatch(tab) == 158
  tab.press("escape")
  tab.pointer_up()
  expect mismatch(tab) == 140
}

test "the help gives each tint's numbers, and the keys do nothing behind it" {
  tab = open_game()
  tab.press("n")
  tab.click("How to play")
  expect tab.texts(css(".tints li"))
    == ["7·2·5 green", "2·5·11 brown", "8·3·1 blue", "1·1·1 frosted"]
  tab.press("h")
  tab.click("Close")
  expect hung_count(tab) == 0
}

test "the arrow keys can't push a piece out of the hoop" {
  set_time_limit(120s)
  tab = open_game()
  tab.press("n")
  for _ in 0..30 { tab.press("down") }
  expect hung_count(tab) == 1 and mismatch(tab) == 158 - 12
}
