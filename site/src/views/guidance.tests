import test_tabs { BrowserTab, css }
import ../rules/geometry { Point }
import ../rules/light { Pose }
import ../studio/sketchbook { sketch_on }
import ../testing/hangings { hung_at, muddle }
import ../testing/player {
  advice, at, carry, color_in_room, drag, hang, hung_count, is_about, mismatch, open_game, ring_on,
  slot_of,
}
import ../testing/saves { save_elsewhere }

with test_tabs

test "the table of spots and the total follow the glass" {
  tab = open_game()
  expect mismatch(tab) == 158
  hang(tab, "thin blue slab", at(-65, 208))
  hang(tab, "thin brown pebble", at(0, -210))
  hang(tab, "thin blue wedge", at(-130, -13))
  expect tab.texts(css(".spots tbody tr")) == [
    "1 Mainsail 2·2·2 2·5·11 Too dark 12",
    "2 Sun 2·5·11 0·0·0 Too pale 18",
    "3 Sun 4·7·13 0·0·0 Too pale 24",
    "4 Jib 7·2·5 8·3·1 Wrong hue 6",
    "5 Hull 4·10·22 0·0·0 Too pale 36",
    "6 Hull 12·13·23 0·0·0 Too pale 48",
    "7 Sea 8·3·1 8·3·1 Matched 0",
  ]

  expect mismatch(tab) == 144
  expect tab.texts(css("#matched")) == ["1 of 7 spots"]
}

// Each row's number, and how far off it is.
fn spots_listed(tab: BrowserTab) -> Text {
  rows = tab.texts(css(".spots tbody tr"))
  rows.map(row => "{row.cut(' ').0}:{row.cut_last(' ').1 else ""}").join(" ")
}

test "spots that are sorted by how far off they are stay sorted as the glass moves" {
  set_time_limit(120s)
  tab = open_game()
  save_elsewhere(tab, 0, muddle())
  tab.click("Off by")
  expect spots_listed(tab) == "1:8 2:18 7:18 3:24 4:28 5:36 6:36"
  tab.click("Take them down")
  expect spots_listed(tab) == "7:0 1:6 4:14 2:18 3:24 5:36 6:36"
}

test "a ring has the color that its spot asks for, until the spot is matched" {
  tab = open_game()
  expect is_about(color_in_room(tab, at(156 - 11, -130)), 216, 168, 102, 0)
  expect is_about(color_in_room(tab, at(156 + 25, -130 - 18)), 38, 56, 61, 0)
  hang(tab, "thin brown pebble", at(156, -130))
  expect is_about(color_in_room(tab, at(156 + 25, -130 - 18)), 216, 168, 102, 16)
}

test "the advice names the worst piece first, and keeps its promise each time" {
  tab = open_game()
  hang(tab, "thin brown pebble", at(0, -210))
  hang(tab, "thick brown shard", at(-130, -13))
  expect mismatch(tab) == 158 + (12 - 6) + (28 - 14)
  expect advice(tab) == "Take down the thick brown shard, and the mismatch falls to 164."
  tab.click("Take it down")
  expect mismatch(tab) == 164
  expect advice(tab) == "Take down the thin brown pebble, and the mismatch falls to 158."
  tab.click("Take it down")
  expect mismatch(tab) == 158 and not tab.is_visible("Take it down")
}

test "of two pieces that would help equally, the advice spares the one that's in its place" {
  tab = open_game()
  on_roof = Pose { place: Point { x: -26, y: -234 } }
  save_elsewhere(tab, 1, sketch_on(1).pieces
    .map(it => if it.is_hung() { it.pose } else { on_roof }))
  tab.reload()

  // The spare is a dome, and the roof is a wedge of the same glass.
  expect advice(tab) == "Take down the thick blue dome, and the mismatch falls to 0."
}

test "a piece that helps isn't named, and the figures follow it before it's let go" {
  tab = open_game()
  carry(tab, slot_of(tab, "thin brown pebble"), at(170, -130))
  expect mismatch(tab) == 140
  expect advice(tab).starts_with("No piece would be better taken down.")
}

test "the advice keeps its promise about the piece that's in hand" {
  tab = open_game()
  hang(tab, "thin brown pebble", at(0, -210))
  carry(tab, slot_of(tab, "thick brown shard"), at(-130, -13))
  expect advice(tab) == "Take down the thick brown shard, and the mismatch falls to 164."
  tab.press_in("Take it down", "enter")
  expect mismatch(tab) == 164
  tab.pointer_up()
  expect mismatch(tab) == 164 and hung_count(tab) == 1
}

test "the advice keeps its promise about one piece while another is in hand" {
  tab = open_game()
  hang(tab, "thick brown shard", at(-130, -13))
  carry(tab, slot_of(tab, "thin brown pebble"), at(170, -130))
  expect advice(tab) == "Take down the thick brown shard, and the mismatch falls to 140."
  tab.press_in("Take it down", "enter")
  expect mismatch(tab) == 140
  tab.pointer_up()
  expect mismatch(tab) == 140 and hung_count(tab) == 1
}

test "a double click takes down one piece, and doesn't ask for a hint" {
  tab = open_game()
  hang(tab, "thin brown pebble", at(0, -210))
  hang(tab, "thick brown shard", at(-130, -13))
  tab.double_click("Take it down")
  expect mismatch(tab) == 164
  tab.double_click("Take it down")
  expect mismatch(tab) == 158 and tab.count(css(".toast")) == 0
  tab.click("Hint")
  expect tab.count(css(".toast")) == 1
}

test "the piece that's named is the one that's ringed in red, or most boldly if there's an offer" {
  set_time_limit(120s)
  tab = open_game()
  (shard, pebble) = (hung_at(-130, -13, turn: 4), hung_at(0, -210, turn: 3))
  hang(tab, "thick brown shard", at(-130, -13))
  hang(tab, "thin brown pebble", at(0, -210))
  expect (ring_on(tab, 2, shard), ring_on(tab, 4, pebble)) == (:bold_ring, :thin_ring)

  // There the pebble helps.
  drag(tab, at(0, -210), at(170, -130))
  expect ring_on(tab, 2, shard) == :thin_ring
  expect ring_on(tab, 4, hung_at(170, -130, turn: 3)) == :no_ring
}
