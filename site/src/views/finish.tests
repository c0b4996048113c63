import test_tabs { TestColor, wait }
import ../testing/painter { tab_with_painted }
import ../testing/player { advice, at, carry, color_in_room, drag, finish, mismatch, open_game }

with test_tabs

fn is_lit_blue(color: TestColor) -> Bool { color.b > 180 and color.b > color.r + 40 }

test "a finished hanging throws its colors on the table, until it's spoiled" {
  set_time_limit(120s)
  tab = open_game()
  (sea_light, jib_light) = (at(-30, 375), at(-100, 468))
  expect not is_lit_blue(color_in_room(tab, sea_light))

  finish(tab)
  wait(1s)
  expect mismatch(tab) == 0 and advice(tab) == "Every spot matches, and the sun is out."
  expect is_lit_blue(color_in_room(tab, sea_light))
  jib = color_in_room(tab, jib_light)
  expect jib.g > 180 and jib.g > max(jib.r, jib.b) + 20
  tab.click("Save a picture")
  wait(1s)
  expect tab.downloads().map(file => file.name) == ["First Boat.png"]

  drag(tab, at(0, 200), at(0, 500))
  expect mismatch(tab) == 24 and not tab.is_visible("Save a picture")
  expect color_in_room(tab, jib_light).g < 100
}

test "with reduced motion, the thrown light keeps still" {
  set_time_limit(120s)
  tab = open_game()
  tab.set_reduced_motion(true)
  finish(tab)
  first = color_in_room(tab, at(-30, 375))
  expect is_lit_blue(first) and color_in_room(tab, at(-30, 375)) == first
}

test "the sun waits until the last piece is let go" {
  set_time_limit(120s)
  tab = open_game()
  finish(tab)
  drag(tab, at(0, 200), at(0, 100))
  carry(tab, at(-200, 10), at(-200, 110))
  expect advice(tab) == "That's it. Let go!" and not tab.is_visible("Next sketch")
  tab.pointer_up()
  expect tab.is_visible("Next sketch")
}

test "a picture can be saved, whatever its title" {
  set_time_limit(120s)
  tab = tab_with_painted([`../a\b: "c"?`])
  tab.click("Save a picture")
  wait(1s)
  expect tab.downloads().size == 1 and tab.downloads()[0].name.ends_with(".png")
}
