import json
import test_tabs { BrowserTab, becomes_true, css, wait }
import ../testing/hangings { buoy, hung_at }
import ../testing/painter { make_your_own, paint_as, remove_sketch, tab_with_painted, your_own }
import ../testing/player { at, hang, hung_count, mismatch, open_game, open_sketch, title }
import ../testing/saves { read_save, save_elsewhere, saved_draft, saved_sketches }

with test_tabs

test "painting a sketch again only opens it, and Next sketch goes down the list" {
  set_time_limit(120s)
  tab = tab_with_painted(["Buoy"])
  tab.click("Start over")
  make_your_own(tab)
  tab.type("Piece", "thin green wedge")
  tab.click("Turn right")
  paint_as(tab, " Buoy ")
  expect title(tab) == "Buoy 6 pieces, 3 spare" and hung_count(tab) == 0
  expect your_own(tab) == ["Buoy 6 pieces"]

  make_your_own(tab)
  paint_as(tab, "Bell")
  expect your_own(tab) == ["Bell ✓ Finished", "Buoy 6 pieces"]
  tab.click("Next sketch")
  hang(tab, "thin blue slab", at(0, 100))
  tab.reload()
  expect title(tab) == "Buoy 6 pieces, 3 spare" and hung_count(tab) == 1
  expect your_own(tab) == ["Bell ✓ Finished", "Buoy 1 of 4 spots"]
}

// Changes the first of this text in the save, which is in the newest sketch.
fn damage(tab: BrowserTab, good: Str, bad: Str) {
  text = tab.stored(:unsent, "suncatcher-own") else panic("there's a save")
  (before, some(after)) = text.cut_text(good) else panic("the save has that")
  tab.store(:unsent, "suncatcher-own", before + bad + after, is_heard: false)
}

test "a damaged sketch costs only itself" {
  set_time_limit(120s)
  tab = tab_with_painted(["Buoy"])
  tab.click("Start over")
  hang(tab, "thin blue slab", at(0, 100))
  make_your_own(tab)
  paint_as(tab, "Bell")
  (good, bad) = each([(`"Bell"`, "7"), (`"Bell"`, `"Be`), (`"y":-150`, `"y":-260`)])
  damage(tab, good, bad)
  tab.reload()
  expect title(tab) == "First Boat 6 pieces, 1 spare" and your_own(tab) == ["Buoy 1 of 4 spots"]
  make_your_own(tab)
  expect hung_count(tab) == 3
}

test "a sketch is read, whatever is around it, and whatever has become of its hanging" (
  junk: json.Sample,
) {
  (bell, good) =
    (Kept { picture: buoy(title: "Bell") }, Kept { picture: buoy(), poses: [hung_at(1, 2)] })
  text = json.fill(
    `[?,{"picture":?,"poses":[7,?]},?,?,{"picture":?}]`,
    junk.tree(),
    bell.picture,
    junk.tree(),
    good,
    junk.tree(),
    buoy(title: " Buoy"),
  )
  expect read_all(text) == [bell, good]
}

test "a save that's cut short anywhere keeps the sketches before the cut" {
  all = ["Bell", "Buoy"].map(title => Kept { picture: buoy(title: title), poses: buoy().poses })
  text = write_list(all)
  for size in 0..text.size {
    expect read_all(text[..size]) == all.filter(kept => text[..size].contains(json.encode(kept)))
  }
}

test "Next sketch passes over a saved picture that can't be painted" {
  set_time_limit(120s)
  tab = tab_with_painted(["Buoy", "Bell", "Boom"])
  damage(tab, `"Bell"`, `""`)
  tab.reload()
  tab.click("Next sketch")
  expect title(tab) == "Buoy 6 pieces, 3 spare"
}

test "a tab of an earlier version, which saves only the pages, erases no sketch or draft" {
  set_time_limit(120s)
  tab = tab_with_painted(["Buoy"])
  save_elsewhere(tab, 1, [])
  tab.reload()
  expect title(tab) == "The Lighthouse 9 pieces, 1 spare" and your_own(tab) == ["Buoy ✓ Finished"]
  expect saved_draft(tab, 0) == buoy().poses
}

test "a sketch can be painted and played when nothing can be saved" {
  set_time_limit(120s)
  tab = tab_with_painted(["Buoy"])
  tab.set_storage_full(true)
  make_your_own(tab)
  paint_as(tab, "Bell")
  tab.click("Start over")
  hang(tab, "thin blue slab", at(0, 100))
  wait(1s)
  expect title(tab) == "Bell 6 pieces, 3 spare" and hung_count(tab) == 1
}

test "Remove asks first, and forgets only that sketch" {
  set_time_limit(120s)
  tab = tab_with_painted(["Buoy", "Bell"])
  remove_sketch(tab, "Buoy", answer: "Cancel")
  expect saved_sketches(tab).size == 2
  remove_sketch(tab, "Buoy")
  expect title(tab) == "Bell 6 pieces, 3 spare" and your_own(tab) == ["Bell ✓ Finished"]
  remove_sketch(tab, "Bell")
  expect title(tab) == "First Boat 6 pieces, 1 spare" and saved_sketches(tab).is_empty()
  expect saved_draft(tab, 0) == buoy().poses
}

test "a sketch that's removed in one tab goes from another, which doesn't bring it back" {
  set_time_limit(120s)
  first = tab_with_painted(["Buoy", "Bell"])
  open_sketch(first, "Buoy")
  second = open_game()
  expect title(second) == "Buoy 6 pieces, 3 spare"
  remove_sketch(first, "Buoy")
  expect title(first) == "First Boat 6 pieces, 1 spare"
  second.press("h")
  expect title(second) == "First Boat 6 pieces, 1 spare" and mismatch(second) == 158
  second.reload()
  expect your_own(second) == ["Bell ✓ Finished"]
}

test "a tab that slept through a removal goes to First Boat, and its move is made on neither" {
  set_time_limit(120s)
  tab = tab_with_painted(["Buoy"])
  tab.click("Start over")
  tab.store(:unsent, "suncatcher-own", "[]", is_heard: false)
  hang(tab, "thin brown pebble", at(156, -130))
  expect title(tab) == "First Boat 6 pieces, 1 spare" and mismatch(tab) == 158
  expect saved_sketches(tab).is_empty() and read_save(tab).hangings.is_empty()
}

test "a long list is all there in a moment, newest first" {
  set_time_limit(120s)
  tab = open_game()
  titles = List.filled_by(9, i => "No. {i}")
  tab.store(:unsent, "suncatcher-own", write_list(titles.map(it => Kept {
    picture: buoy(title: it),
  })))

  tab.click("Sketchbook")
  expect becomes_true(5s, () => tab.texts(css(".own strong")) == titles)
}
