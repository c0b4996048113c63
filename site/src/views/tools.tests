import test_tabs { css }
import ../player { hung_count, open_game, turn }

with test_tabs

test "a piece can be chosen, turned, hung and put back without dragging" {
  tab = open_game()
  expect tab.is_disabled("Hang")
  tab.type("Piece", "thick brown shard")
  expect tab.texts(css("#absorbs")) == ["absorbs 4·10·22"] and turn(tab) == "60°"
  tab.click("Turn right")
  expect turn(tab) == "75°"
  tab.click("Hang")
  tab.click("Turn left")
  expect hung_count(tab) == 1 and turn(tab) == "60°"
  tab.click("Put back")
  expect hung_count(tab) == 0
}
