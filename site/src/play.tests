import test_tabs
import ./testing/player { at, carry, drag, hang, hung_count, mismatch, open_game }

with test_tabs

test "a whole drag is one step to undo, and a click is none" {
  tab = open_game()
  hang(tab, "thin brown pebble", at(156, -130))
  drag(tab, at(156, -130), at(156, -130))
  tab.click("Undo")
  expect hung_count(tab) == 0 and tab.is_disabled("Undo")
  tab.click("Redo")
  expect mismatch(tab) == 140 and tab.is_disabled("Redo")
}

test "starting over can be undone" {
  tab = open_game()
  expect tab.is_disabled("Start over")
  hang(tab, "thin brown pebble", at(156, -130))
  tab.click("Start over")
  expect hung_count(tab) == 0
  tab.press("ctrl+z")
  expect mismatch(tab) == 140
}

test "undoing in the middle of a drag ends the drag" {
  tab = open_game()
  hang(tab, "thin brown pebble", at(156, -130))
  carry(tab, at(156, -130), at(0, 0))
  tab.press("ctrl+z")
  tab.pointer_up()
  expect hung_count(tab) == 0
  tab.press("ctrl+shift+z")
  expect mismatch(tab) == 140
}

test "what's undone stays undone after a reload" {
  tab = open_game()
  hang(tab, "thin brown pebble", at(156, -130))
  tab.click("Undo")
  tab.reload()
  expect hung_count(tab) == 0
}
