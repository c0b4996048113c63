import test_tabs
import ./player { at, color_in_room, hang, hung_count, open_game, open_sketch }

with test_tabs

test "a hint shades the place of a piece, and moves nothing" {
  set_time_limit(120s)
  tab = open_game()
  bare = color_in_room(tab, at(100, 170))
  tab.click("Hint")
  expect tab.is_visible("The thin blue slab fits the dotted outline.") and hung_count(tab) == 0
  expect color_in_room(tab, at(100, 170)).r < bare.r - 10

  open_sketch(tab, "The Harbor")
  open_sketch(tab, "First Boat")
  expect color_in_room(tab, at(100, 170)) == bare
}

test "a hint gives away a spare piece that's covering a spot" {
  tab = open_game()
  hang(tab, "thin blue wedge", at(-130, -13))
  tab.click("Hint")
  expect tab.is_visible("The thin blue wedge isn't in the sketch.")
}
