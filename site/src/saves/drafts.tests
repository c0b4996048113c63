import test_tabs { wait }
import ../testing/hangings { buoy, hung_at }
import ../testing/painter { make_your_own, shows_figures }
import ../testing/player {
  at, color_in_room, hang, hang_one, hung_count, is_about, mismatch, open_game, open_sketch, place,
  title, turn_upright,
}
import ../testing/saves { saved_draft }

with test_tabs

test "a draft begins bare, slips nothing, outlasts a reload and leaves its sketch's hanging alone" {
  set_time_limit(120s)
  tab = open_game()
  hang(tab, "thin brown pebble", at(156, -130))
  expect mismatch(tab) == 140 and shows_figures(tab)
  make_your_own(tab)
  expect title(tab) == "Your draft 6 pieces, 6 spare" and hung_count(tab) == 0
  expect not shows_figures(tab)

  tab.type("Piece", "thin blue slab")
  turn_upright(tab)
  tab.click("Hang")
  for _ in 0..13 { tab.press("down") }
  expect saved_draft(tab, 0)[0] == hung_at(0, 130)
  tab.reload()
  expect title(tab) == "Your draft 6 pieces, 5 spare" and not shows_figures(tab)
  expect is_about(color_in_room(tab, at(0, 170)), 131, 199, 235, 16)
  open_sketch(tab, "First Boat")
  expect mismatch(tab) == 140
}

test "a drag in a draft doesn't slip, the sun stays in, and Undo and Start over work" {
  set_time_limit(120s)
  tab = open_game()
  table = color_in_room(tab, at(-30, 345))
  make_your_own(tab)
  place(tab, "thin brown pebble", 100, -125)
  expect saved_draft(tab, 0)[4] == hung_at(100, -125)
  expect color_in_room(tab, at(-30, 345)) == table
  tab.click("Start over")
  expect hung_count(tab) == 0
  tab.click("Undo")
  expect saved_draft(tab, 0)[4] == hung_at(100, -125)
}

test "each handful has its own draft, a tide's too" {
  set_time_limit(120s)
  tab = open_game()
  make_your_own(tab)
  hang_one(tab)
  tab.click("Sketchbook")
  tab.type("Tide", "365")
  tab.click("Comb the beach")
  make_your_own(tab)
  expect title(tab) == "Your draft 13 pieces, 13 spare"
  hang_one(tab)
  hang_one(tab)
  open_sketch(tab, "First Boat")
  make_your_own(tab)
  expect title(tab) == "Your draft 6 pieces, 5 spare"
  expect saved_draft(tab, 370).count(pose => pose.place is not none) == 2
}

test "two tabs on one draft don't lose each other's moves" {
  set_time_limit(120s)
  first = open_game()
  make_your_own(first)
  second = open_game()
  hang(first, "thin brown pebble", at(156, -130))
  hang(second, "thin blue slab", at(0, 100))
  wait(1s)
  expect hung_count(first) == 2 and hung_count(second) == 2
}

test "a draft that can't be read costs only itself, even if the save is no longer JSON" {
  good = [0, 2].map(handful => Draft { handful, poses: [hung_at(1, 2, turn: 3)] })
  text = write_list([good[0], Draft { handful: 1 }, good[1]])
  damage = each(`"handful":371`, `"handful":"1"`, `"handful":1,"handful":1`, `"handful`, "}]", "\n")
  expect read_drafts(text.replace(`"handful":1`, damage)) == good
  expect read_drafts(text.replace("\n", "").replace(`"handful":1`, `"handful":-1`)) == good
}

test "a tab that slept through a change of its draft doesn't erase that by typing a title" {
  set_time_limit(120s)
  tab = open_game()
  make_your_own(tab)
  text = write_list([Draft { handful: 0, poses: buoy().poses }])
  tab.store(:unsent, "suncatcher-drafts", text, is_heard: false)
  tab.type("Title", "Buoy")
  hang(tab, "thin green wedge", at(-150, -40))
  expect hung_count(tab) == 4 and tab.value("Title") == "Buoy"
}
