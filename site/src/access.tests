// A sketch is made, sent and removed with only the keys, and with only a finger.
import test_tabs { BrowserTab, css, role, wait }
import ./testing/hangings { hung_at }
import ./testing/player {
  at, hung_count, mismatch, open_game, open_phone, pixel, press_all, slot_of, swipe, title,
}
import ./testing/saves { saved_sketches }

with test_tabs

fn tab_to(tab: BrowserTab, target: Str) {
  for _ in 0..30 {
    if tab.is_focused(target) { return }
    tab.press("tab")
  }

  panic("Tab never reaches {target}")
}

fn push(tab: BrowserTab, target: Str) {
  tab_to(tab, target)
  tab.press("enter")
}

test "the keys alone make a sketch, copy its link and remove it" {
  set_time_limit(180s)
  tab = open_game()
  push(tab, role(:button, "Sketchbook"))
  push(tab, "Make your own")
  press_all(tab, "n h down down down down n h up up up up n h")
  tab_to(tab, "Title")
  press_all(tab, "h e n enter")
  expect title(tab) == "hen 6 pieces, 3 spare" and mismatch(tab) == 0
  expect saved_sketches(tab)[0].picture.poses[..3]
    == [hung_at(0, 40, turn: 2), hung_at(0, -40, turn: 21), hung_at(0, 0, turn: 4)]

  // The field that had the focus has gone, and the keys still work.
  press_all(tab, "n h")
  expect hung_count(tab) == 2
  push(tab, role(:button, "Sketchbook"))
  push(tab, "Copy link to hen")
  expect tab.copied()?.contains("#sketch=") == true
  push(tab, "Remove hen")
  push(tab, css(".confirm-buttons .danger"))
  press_all(tab, "escape n h")
  expect title(tab) == "First Boat 6 pieces, 1 spare" and hung_count(tab) == 1
  expect saved_sketches(tab).is_empty()
}

test "a finger alone makes a sketch, copies its link and removes it" {
  set_time_limit(180s)
  (width, height) = each((390, 800), (844, 390))
  tab = open_phone(width, height)
  tab.tap("Sketchbook")
  tab.tap("Make your own")
  for i, name in ["thin blue slab", "thin brown pebble", "thin blue wedge"] {
    swipe(tab, pixel(tab, slot_of(tab, name)), pixel(tab, at(0, 120 - 120 * i)))
  }

  name = "W".repeat(40)
  tab.type("Title", name)
  tab.tap("Paint it")
  expect mismatch(tab) == 0 and not tab.overflows_horizontally(css("html"))
  tab.tap("Sketchbook")
  tab.tap("Copy link to {name}")
  expect tab.is_visible("✓ Copied") and tab.copied()?.contains("#sketch=") == true

  // Scrolling brings Remove to where the finger was, so without a pause this is a double tap.
  wait(1s)
  tab.tap("Remove {name}")
  expect not tab.overflows_horizontally(css("dialog.confirm"))
  tab.tap(css(".confirm-buttons .danger"))
  expect saved_sketches(tab).is_empty()
}

test "How to play explains it" {
  tab = open_game()
  tab.click("How to play")
  expect tab.texts(css("dialog strong")) == ["Make your own", "Paint it", "Copy link", "Remove"]
}
