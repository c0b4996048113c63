import test_tabs { BrowserTab, css, wait }
import ./studio/sketchbook { sketch_on }
import ./testing/player {
  advice, at, carry, color_in_room, drag, hang, hung_count, mismatch, open_game, open_sketch,
  slot_of, turn_upright,
}
import ./testing/saves { save_elsewhere }
import ./vector { Vector }

with test_tabs

test "a hint shades the place of a piece, and moves nothing" {
  set_time_limit(120s)
  tab = open_game()
  bare = color_in_room(tab, at(100, 170))
  tab.click("Hint")
  expect tab.is_visible("The thin blue slab fits the dotted outline.") and hung_count(tab) == 0
  expect color_in_room(tab, at(100, 170)).r < bare.r - 10

  open_sketch(tab, "The Harbor")
  open_sketch(tab, "First Boat")
  expect color_in_room(tab, at(100, 170)) == bare
}

test "a hint gives away a spare piece that's covering a spot" {
  tab = open_game()
  hang(tab, "thin blue wedge", at(-130, -13))
  tab.click("Hint")
  expect tab.is_visible("The thin blue wedge isn't in the sketch.")
}

test "a hint is about the chosen piece, once no glass is wrongly hung" {
  set_time_limit(120s)
  tab = open_game()
  hang(tab, "thin blue wedge", at(-130, -13))
  tab.type("Piece", "thin brown pebble")
  tab.click("Hint")
  expect tab.is_visible("The thin blue wedge isn't in the sketch.")
  tab.press("h")
  (sun, sea) = (color_in_room(tab, at(105, -150)), color_in_room(tab, at(100, 170)))
  tab.type("Piece", "thin brown pebble")
  tab.click("Hint")
  expect tab.is_visible("The thin brown pebble fits the dotted outline.")
  expect color_in_room(tab, at(105, -150)).r < sun.r - 10
    and color_in_room(tab, at(100, 170)) == sea
}

test "asking for a hint leaves the piece in hand where it was shown" {
  tab = open_game()
  carry(tab, slot_of(tab, "thin brown pebble"), at(156, -130))
  tab.press_in("Hint", "enter")
  tab.pointer_up()
  expect mismatch(tab) == 140
}

test "there's a hint for a piece that's being carried off a finished picture" {
  tab = open_game()
  save_elsewhere(tab, 0, sketch_on(0).pieces.map(piece => piece.pose))
  carry(tab, at(0, 200), at(0, 500))
  tab.press_in("Hint", "enter")
  expect tab.is_visible("The thin blue slab fits the dotted outline.")
}

fn take_hint(tab: BrowserTab, page: Int) {
  tab.click("Hint")
  said = tab.texts(css(".toast")).join(" ")
  sketch = sketch_on(page)
  piece =
    sketch.pieces.first_where(it => said.contains(it.glass.name())) else panic("no piece is named")
  expect said.contains("fits the dotted outline") == piece.is_hung()

  // The toast goes, and the buttons act on the hinted piece, since the hint has chosen it.
  wait(10s)
  if tab.is_visible("Put back") { tab.click("Put back") }
  place = piece.pose.place else return
  turn_upright(tab)
  drag(tab, slot_of(tab, piece.glass.name(), page: page), Vector.at(place) + at(9, -9))
}

// With the beam across the lamp, a hint once put up a piece that the advice then took down.
test "taking whatever the page offers, advice or hint, finishes the picture" {
  set_time_limit(120s)
  tab = open_game()
  open_sketch(tab, "The Lighthouse")
  drag(tab, slot_of(tab, "thin brown wedge", page: 1), at(-39, -156))
  tab.press("escape")
  for _ in 0..3 * 9 {
    if tab.is_visible("Next sketch") { break }
    if tab.is_visible("Take it down") { tab.click("Take it down") } else { take_hint(tab, 1) }
  }

  expect advice(tab) == "Every spot matches, and the sun is out."
}
