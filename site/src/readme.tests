// The first game in README.md, key for key.
import test_tabs
import ./testing/player { advice, hung_count, mismatch, open_game, press_all, title }

with test_tabs

test "the README's keys take First Boat from 158 to 0" {
  set_time_limit(120s)
  tab = open_game()
  expect title(tab) == "First Boat 6 pieces, 1 spare" and mismatch(tab) == 158
  press_all(tab, "n q q h" + " down".repeat(13))
  expect mismatch(tab) == 134
  press_all(tab, "n e e e h" + " right".repeat(5) + " up".repeat(9))
  expect mismatch(tab) == 122
  press_all(tab, "n q q q q h")
  expect mismatch(tab) == 136
  expect advice(tab) == "Take down the thick brown shard, and the mismatch falls to 122."
  press_all(tab, " down".repeat(7))
  expect mismatch(tab) == 50
  press_all(tab, "n e e h" + " left".repeat(8) + " up".repeat(6))
  expect mismatch(tab) == 36
  press_all(tab, "n q q q h" + " right".repeat(10) + " up".repeat(9))
  expect mismatch(tab) == 0 and hung_count(tab) == 5
  expect advice(tab) == "Every spot matches, and the sun is out."
}
