import test_tabs { css, open_tab }
import ./rules/geometry { Point }
import ./rules/light { Pose }
import ./studio/sketchbook { drawn_count, sketch_on }
import ./testing/player {
  at, color_in_room, color_in_sketch, hang, is_about, mismatch, open_game, open_phone,
}
import ./testing/saves { expect_shown_as_saved, save_elsewhere }

with test_tabs

test "the sketch is painted in the shades that its spots ask for" {
  tab = open_tab("/")
  expect is_about(color_in_sketch(tab, -65.0, 208.0), 131, 199, 235, 16)
  expect is_about(color_in_sketch(tab, 26.0, 104.0), 94, 86, 37, 16)
  expect is_about(color_in_sketch(tab, -130.0, -13.0), 142, 216, 168, 16)
}

test "on a phone, the sketch, the window and the tools all fit on the screen" {
  tab = open_phone(390, 800)
  scene = tab.bounding_box(css("#window"))
  hang(tab, "thick brown shard", at(-130, -13))
  expect mismatch(tab) == 172 and tab.bounding_box(css("#window")) == scene

  tools = tab.bounding_box(css(".tools"))
  expect tools.y + tools.height <= 800.0 and not tab.overflows_horizontally(css("html"))
}

test "the picture follows a change in the window's size" {
  tab = open_game()
  hang(tab, "thin blue slab", at(-60, 0))
  tab.resize(700, 900, pixel_ratio: 2.0)
  expect is_about(color_in_room(tab, at(-60, 0)), 131, 199, 235, 16)
}

test "random use never breaks the page, which shows the true figures for what it saved" {
  set_time_limit(180s)
  tab = open_game()

  // Random steps seldom hang much, so one run begins with a heap of glass in every hoop.
  if each(false, true) {
    for page in reverse 0..drawn_count {
      save_elsewhere(tab, page, sketch_on(page).pieces.map(_ => Pose { place: Point {} }))
    }
  }

  for _ in 0..20 {
    tab.run_random_steps(3)
    expect_shown_as_saved(tab)
  }
}
