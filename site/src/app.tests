import test_tabs { open_tab }
import ./player { color_in_sketch, is_about }

with test_tabs

test "the sketch is painted in the shades that its spots ask for" {
  tab = open_tab("/")
  expect is_about(color_in_sketch(tab, -65.0, 208.0), 131, 199, 235, 16)
  expect is_about(color_in_sketch(tab, 26.0, 104.0), 94, 86, 37, 16)
  expect is_about(color_in_sketch(tab, -130.0, -13.0), 142, 216, 168, 16)
}
