import test_tabs { BrowserTab, css }
import ../rules/light { Pose }
import ../studio/sketchbook { sketch_on }
import ../testing/hangings { buoy, hung_at }
import ../testing/painter { asked_shades, make_your_own, paint_as, tab_with_painted, your_own }
import ../testing/player {
  advice, at, carry, color_in_room, color_in_sketch, drag, hung_count, is_about, mismatch,
  open_game, open_sketch, place, slot_of, title,
}
import ../testing/saves { expect_shown_as_saved, save_draft, saved_draft, saved_sketches }

with test_tabs

fn note(tab: BrowserTab) -> Text { tab.texts(css("#draft-note"))[0] }

test "Buoy opens finished, plays as any sketch does, and leaves its draft as it was" {
  set_time_limit(120s)
  tab = open_game()
  make_your_own(tab)
  place(tab, "thin blue slab", 0, 100)
  place(tab, "thin brown pebble", 0, 50, degrees: 45)
  place(tab, "thin blue wedge", 0, -150, degrees: 90)
  paint_as(tab, "Buoy")
  expect title(tab) == "Buoy 6 pieces, 3 spare" and mismatch(tab) == 0
  expect advice(tab) == "Every spot matches, and the sun is out."
  expect asked_shades(tab) == ["8·3·1", "2·5·11", "10·8·12", "8·3·1"]
  expect saved_sketches(tab).map(it => it.picture) == [buoy()]

  // Only an outline that's turned 90° reaches the first point, and only an upright one the second.
  tab.click("Start over")
  (inside, outside) = (color_in_room(tab, at(80, -190)), color_in_room(tab, at(-35, -235)))
  tab.type("Piece", "thin blue wedge")
  tab.click("Hint")
  expect tab.is_visible("The thin blue wedge fits the dotted outline.")
  expect color_in_room(tab, at(80, -190)).r < inside.r - 10
  expect color_in_room(tab, at(-35, -235)) == outside
  place(tab, "thin blue wedge", 8, -144, degrees: 90)
  expect saved_sketches(tab)[0].poses[5] == hung_at(0, -150, turn: 6)
  expect_shown_as_saved(tab)

  make_your_own(tab)
  expect tab.value("Title") == "Buoy" and hung_count(tab) == 3
  expect saved_draft(tab, 0).filter(pose => pose.place is not none)
    == buoy().poses.filter(pose => pose.place is not none)
}

test "Paint it asks for a title, then for three pieces, and then for room at the rim" {
  set_time_limit(120s)
  tab = open_game()
  var draft = buoy()
  draft.poses[5] = Pose {}
  save_draft(tab, draft)
  make_your_own(tab)
  paint_as(tab, "   ")
  expect note(tab) == "Give it a title of 1 to 40 characters."
  paint_as(tab, "Buoy")
  expect note(tab) == "Hang at least three pieces."
  place(tab, "thin blue wedge", 0, -260, degrees: 90)
  expect note(tab) == "Hang three pieces or more, and give your picture a title."
  tab.click("Paint it")
  expect note(tab) == "The thin blue wedge is too near the rim." and saved_sketches(tab).is_empty()
  tab.press("down")
  tab.click("Paint it")
  expect title(tab) == "Buoy 6 pieces, 3 spare"
  picture = saved_sketches(tab)[0].picture
  expect picture.poses[5] == hung_at(0, -250, turn: 6)
  expect paint(picture).sketch.spots.all(spot => spot.at.is_within(269))
}

test "typing a title moves no glass, and the keys work again once a piece is pressed" {
  set_time_limit(120s)
  tab = tab_with_painted(["Buoy"])
  make_your_own(tab)
  tab.press("n")
  tab.press("e")
  before = saved_draft(tab, 0)
  tab.type("Title", "hen pq")
  expect tab.value("Title") == "hen pq" and tab.value("Piece") == "0"
  for key in ["left", "up", "down", "right", "ctrl+z", "ctrl+shift+z"] {
    tab.press(key)
    expect saved_draft(tab, 0) == before
  }

  drag(tab, at(0, -150), at(0, -150))
  tab.press("down")
  expect saved_draft(tab, 0)[5] == hung_at(0, -140, turn: 6)
}

test "Paint it names a piece that has no room for a spot, and the draft stays" {
  set_time_limit(120s)
  places = [
    ("thin brown tile", hung_at(0, 0)),
    ("thin brown pebble", hung_at(80, -30)),
    ("thick green dome", hung_at(-80, 20)),
    ("thin blue slab", hung_at(180, 60)),
    ("thin green slab", hung_at(180, -40)),
  ]
  poses = sketch_on(5).pieces
    .map(piece => places.first_where(it => it.0 == piece.glass.name())?.1 else Pose {})
  tab = open_game()
  save_draft(tab, Picture { title: "", handful: 5, poses })
  open_sketch(tab, "The Harbor")
  make_your_own(tab)
  paint_as(tab, "Crowded")
  expect note(tab) == "There's no room for a spot on the thin brown tile. Uncover more of it."
  expect hung_count(tab) == 5 and saved_draft(tab, 5) == poses and your_own(tab).is_empty()
}

test "a piece that's still in hand is painted where it's shown" {
  set_time_limit(120s)
  tab = open_game()
  save_draft(tab, buoy())
  make_your_own(tab)
  tab.type("Title", "Buoy")
  carry(tab, slot_of(tab, "thin green wedge"), at(-150, -40))
  tab.press_in("Paint it", "enter")
  tab.pointer_up()
  expect title(tab) == "Buoy 6 pieces, 2 spare" and mismatch(tab) == 0
  expect saved_draft(tab, 0)[3] == hung_at(-150, -40)
}

test "a sketch with another's title is drawn as itself" {
  set_time_limit(120s)
  tab = tab_with_painted(["First Boat"])
  expect is_about(color_in_sketch(tab, -130.0, -13.0), 255, 254, 251, 8)
  tab.click("Next sketch")
  expect title(tab) == "First Boat 6 pieces, 1 spare"
  expect is_about(color_in_sketch(tab, -130.0, -13.0), 142, 216, 168, 16)
}
