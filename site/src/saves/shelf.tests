import json
import test_tabs { BrowserTab, TabStorageArea, css, open_blank_tab, wait }
import ../rules/geometry { Point }
import ../rules/light { Pose }
import ../studio/sketchbook { sketch_on }
import ../testing/player {
  at, finish, hang, hang_one, hung_count, mismatch, open_game, open_sketch, title,
}
import ../testing/saves { Save, SavedHanging, expect_shown_as_saved, read_save, save_elsewhere }

with test_tabs

test "each sketch keeps its own hanging, through a reload, and Undo doesn't cross between them" {
  set_time_limit(120s)
  tab = open_game()
  hang(tab, "thin brown pebble", at(156, -130))
  open_sketch(tab, "The Harbor")
  expect hung_count(tab) == 0 and tab.is_disabled("Undo") and tab.is_disabled("Hang")
  tab.reload()
  expect title(tab) == "The Harbor 15 pieces, 2 spare"
  open_sketch(tab, "First Boat")
  expect mismatch(tab) == 140
}

test "a finished sketch leads to the next, and is ticked in the sketchbook" {
  set_time_limit(120s)
  tab = open_game()
  finish(tab)
  tab.click("Next sketch")
  expect title(tab) == "The Lighthouse 9 pieces, 1 spare"
  tab.type("Piece", "thin brown bead")
  tab.click("Hang")
  tab.click("Sketchbook")
  expect tab.texts(css(".thumbnails small"))
    == ["✓ Finished", "0 of 10 spots", "11 pieces", "11 pieces", "12 pieces", "15 pieces"]
}

test "two tabs on one sketch don't lose each other's moves" {
  set_time_limit(120s)
  (first, second) = (open_game(), open_game())
  hang(first, "thin brown pebble", at(156, -130))
  hang(second, "thin blue slab", at(-65, 208))
  wait(1s)
  expect mismatch(first) == 128 and mismatch(second) == 128
  expect first.is_disabled("Undo")
}

test "a tab that slept through another's save keeps that hanging, and its own move" {
  tab = open_game()
  lighthouse = sketch_on(1).pieces.map(piece => piece.pose)
  save_elsewhere(tab, 1, lighthouse, is_heard: false)
  hang(tab, "thin brown pebble", at(156, -130))
  wait(1s)
  expect title(tab) == "First Boat 6 pieces, 1 spare" and mismatch(tab) == 140
  expect read_save(tab).poses_on(1) == lighthouse
}

test "a tab that slept through a save of its own sketch shows that, and doesn't act on old advice" {
  tab = open_game()
  hang(tab, "thick brown shard", at(-130, -13))
  heap = List.filled(6, Pose { place: Point { x: -130, y: -13 } })
  save_elsewhere(tab, 0, heap, is_heard: false)
  tab.click("Take it down")
  expect read_save(tab).poses_on(0) == heap and tab.is_disabled("Undo")
  expect_shown_as_saved(tab)
}

test "a saved piece that's far outside the hoop comes back to the table" {
  tab = open_game()
  far = Pose { place: Point { x: each(271, 9_000_000_000_000_000) } }
  save_elsewhere(tab, 0, List.filled(6, far))
  expect hung_count(tab) == 0
  tab.reload()
  expect hung_count(tab) == 0 and mismatch(tab) == 158
}

test "a damaged save gives a fresh game" {
  tab = open_game()
  tab.store(
    each(TabStorageArea.unsent, TabStorageArea.local),
    "suncatcher",
    each("?", `{"open_page":-4}`, `{"hangings":[{"page":0,"poses":[{"turn":3}]}]}`),
  )
  tab.reload()
  expect mismatch(tab) == 158
}

test "a hanging is read, whatever JSON is around it" (
  before: json.Sample,
  after: json.Sample,
  page: PageNumber,
) {
  good = Hanging { page, poses: [Pose { place: Point { x: 1, y: 2 }, turn: 3 }] }
  text = json.fill(
    `{"open_page":?,"hangings":[?,?,?],"more":?}`,
    before.tree(),
    before.tree(),
    good,
    after.tree(),
    after.tree(),
  )

  // The last name is one that the page doesn't know, or one that the save already has.
  renamed = text.replace(`"more"`, each(`"more"`, `"open_page"`, `"hangings"`))
  expect read_shelf(renamed)?.hangings.has(good) == true
}

test "the open sketch is remembered, even if no hanging can be read" {
  expect read_shelf(`{"open_page":2,"hangings":` + each("7}", "[7]}")) == Shelf { open_page: 2 }
}

test "an open draft is remembered among damage, and a damaged note of it costs no hanging" {
  expect read_shelf(`{"hangings":7,"open_instead":{"draft":2}}`)
    == Shelf { open_instead: :draft(2) }
  note = each("7", `{"draft":371}`, `{"own":{"title":7}}`)
  expect read_shelf(`{"open_instead":` + note + `,"hangings":[{"page":1,"poses":[]}]}`)
    == Shelf { hangings: [Hanging { page: 1, poses: [] }] }
}

// Adds a hanging to the text that the page saved.
fn with_hanging(tab: BrowserTab, hanging: Str) -> Text {
  text = tab.stored(:unsent, "suncatcher") else panic("there's a save")
  text.replace(`"hangings":[`, `"hangings":[` + hanging + ",")
}

test "only the sketch whose hanging can't be read begins afresh" {
  set_time_limit(120s)
  tab = open_game()
  finish(tab)
  poses = List.filled(9, `{"place":{"x":0,"y":0},"turn":99}`).join(",")
  tab.store(:unsent, "suncatcher", with_hanging(tab, `{"page":1,"poses":[` + poses + "]}"))
  tab.reload()
  expect mismatch(tab) == 0
  open_sketch(tab, "The Lighthouse")
  expect hung_count(tab) == 0 and mismatch(tab) == 218

  tab.type("Piece", "thin brown bead")
  tab.click("Hang")
  tab.reload()
  expect title(tab) == "The Lighthouse 9 pieces, 1 spare" and hung_count(tab) == 1
  tab.click("Sketchbook")
  expect tab.texts(css(".thumbnails small"))[0] == "✓ Finished"
}

test "a save that names a sketch that doesn't exist opens First Boat as it was left" {
  set_time_limit(120s)
  tab = open_game()
  finish(tab)
  hangings = read_save(tab).hangings + [SavedHanging { page: 400, poses: [Pose {}] }]
  tab.store(:unsent, "suncatcher", json.encode(Save { open_page: 400, hangings }))
  tab.reload()
  expect title(tab) == "First Boat 6 pieces, 1 spare" and mismatch(tab) == 0
}

test "a tide opens by its number, and the sketchbook offers the one last played" {
  set_time_limit(120s)
  tab = open_game()
  tab.click("Sketchbook")
  for number in ["", "0", "366", "x"] {
    tab.type("Tide", number)
    tab.press("enter")
    expect title(tab) == "First Boat 6 pieces, 1 spare"
  }

  tab.type("Tide", "365")
  tab.click("Comb the beach")
  expect title(tab) == "Tide 365 13 pieces, 3 spare"
  hang_one(tab)
  open_sketch(tab, "First Boat")
  tab.click("Sketchbook")
  expect tab.value("Tide") == "365"
}

test "the last tide leads to First Boat, and the sketchbook still offers that tide" {
  set_time_limit(120s)
  tab = open_game()
  save_elsewhere(tab, 370, sketch_on(370).pieces.map(piece => piece.pose))
  tab.reload()
  expect title(tab) == "Tide 365 13 pieces, 3 spare"
  tab.click("Next sketch")
  expect title(tab) == "First Boat 6 pieces, 1 spare"
  tab.click("Sketchbook")
  expect tab.value("Tide") == "365"
}

test "the game goes on when nothing can be saved" {
  tab = open_game()
  tab.set_storage_full(true)
  hang(tab, "thin brown pebble", at(156, -130))
  hang(tab, "thin blue slab", at(-65, 208))
  wait(1s)
  expect mismatch(tab) == 128
}

// A page test can't kill its browser, which test/crash.mjs does.
test "a hanging is saved where it outlasts a browser that's killed" {
  tab = open_game()
  hang(tab, "thin brown pebble", at(156, -130))
  expect tab.stored(:unsent, "suncatcher")?.contains(`{"x":156,"y":-130}`) == true
}

test "the hangings that an earlier version saved are kept, and don't come back over later moves" {
  set_time_limit(120s)
  hangings =
    [0, 1].map(page => SavedHanging { page, poses: sketch_on(page).pieces.map(it => it.pose) })
  tab = open_blank_tab()
  tab.set_frame_rate(4)
  tab.store(:local, "suncatcher", json.encode(Save { open_page: 1, hangings }))
  tab.visit("/")
  expect title(tab) == "The Lighthouse 9 pieces, 1 spare" and mismatch(tab) == 0
  tab.click("Start over")
  tab.reload()
  expect title(tab) == "The Lighthouse 9 pieces, 1 spare" and hung_count(tab) == 0
  open_sketch(tab, "First Boat")
  expect mismatch(tab) == 0
}

test "an earlier version's save stands in for text that isn't a save at all" {
  tab = open_game()
  finished = SavedHanging { page: 0, poses: sketch_on(0).pieces.map(it => it.pose) }
  tab.store(:local, "suncatcher", json.encode(Save { hangings: [finished] }))
  tab.store(:unsent, "suncatcher", each("?", "[]"))
  tab.reload()
  expect mismatch(tab) == 0
}
