import test_tabs { css, open_blank_tab, open_tab }
import ./player { at, color_in_room, color_in_sketch, hang, is_about, mismatch, open_game }

with test_tabs

test "the sketch is painted in the shades that its spots ask for" {
  tab = open_tab("/")
  expect is_about(color_in_sketch(tab, -65.0, 208.0), 131, 199, 235, 16)
  expect is_about(color_in_sketch(tab, 26.0, 104.0), 94, 86, 37, 16)
  expect is_about(color_in_sketch(tab, -130.0, -13.0), 142, 216, 168, 16)
}

test "on a phone, the sketch, the window and the tools all fit on the screen" {
  tab = open_blank_tab()
  tab.add_touch_screen()
  tab.resize(390, 800)
  tab.visit("/")
  scene = tab.bounding_box(css("#window"))
  hang(tab, "thick brown shard", at(-130, -13))
  expect mismatch(tab) == 172 and tab.bounding_box(css("#window")) == scene

  tools = tab.bounding_box(css(".tools"))
  expect tools.y + tools.height <= 800.0 and not tab.overflows_horizontally(css("html"))
}

test "the picture follows a change in the window's size" {
  tab = open_game()
  hang(tab, "thin blue slab", at(-60, 0))
  tab.resize(700, 900, pixel_ratio: 2.0)
  expect is_about(color_in_room(tab, at(-60, 0)), 131, 199, 235, 16)
}

test "random use never breaks the page" {
  set_time_limit(180s)
  open_game().run_random_steps(60)
}
