import test_tabs
import ./testing/player { open_game }

with test_tabs

test "the sound stays off once it's turned off" {
  tab = open_game()
  tab.click("Turn the sound off")
  tab.reload()
  expect tab.is_visible("Turn the sound on")
}
