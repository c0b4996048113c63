import test_tabs { BrowserTab, css, open_tab, wait }
import ../testing/hangings { buoy, hung_at, link_to }
import ../testing/painter {
  asked_shades, make_your_own, paint_as, remove_sketch, tab_with_painted, your_own,
}
import ../testing/player {
  at, hang, hang_one, hung_count, mismatch, open_game, open_sketch, place, title,
}
import ../testing/saves { load_with, saved_sketches, saves_in, write_changes }

with test_tabs

const complaint = "That link doesn't hold a sketch."

// Returns the link without the site's name.
fn copy_link(tab: BrowserTab, title: Str) -> Text {
  tab.click("Sketchbook")
  tab.click("Copy link to {title}")
  expect tab.texts(css(".own [role=status]")).has("Link copied.")
  tab.click("Close")
  (site, some(fragment)) = (tab.copied() else "").cut('#') else panic("a link was copied")
  expect site.starts_with("http") and site.ends_with("/")
  "/#{fragment}"
}

test "a link gives a friend the sketch with nothing hung, keeps their progress and acts once" {
  set_time_limit(120s)
  name = "Zoë & <b>Al</b> #1 100%?"
  painter = tab_with_painted([name])
  address = copy_link(painter, name)
  friend = open_tab(address, browser: "friend")
  friend.set_frame_rate(4)
  expect title(friend) == "{name} 6 pieces, 3 spare" and hung_count(friend) == 0
  expect friend.texts(css(".spots td:first-child")) == ["1 Wedge", "2 Pebble", "3 Pebble", "4 Slab"]
  expect asked_shades(friend) == asked_shades(painter)
  expect saved_sketches(friend).map(it => it.picture) == [buoy(title: name)]

  hang(friend, "thin blue slab", at(0, 100))
  open_sketch(friend, "The Harbor")
  friend.visit(address)
  expect hung_count(friend) == 1 and your_own(friend) == ["{name} 1 of 4 spots"]
  open_sketch(friend, "The Lighthouse")
  friend.reload()
  expect title(friend) == "The Lighthouse 9 pieces, 1 spare" and not friend.is_visible(complaint)
}

test "a link that's cut short, garbled or too near the rim adds nothing, and says so once" {
  set_time_limit(120s)
  var refused = buoy()
  refused.poses[5] = hung_at(0, -260, turn: 6)
  whole = link.fragment_for(buoy())
  first = open_game()
  open_sketch(first, "The Lighthouse")
  for fragment in [whole[..whole.size - 1], link.fragment_for(refused), "sk", "sketch=%E0%A4%"] {
    tab = open_tab("/#{fragment}")
    expect tab.is_visible(complaint) and saved_sketches(tab).is_empty()
    expect title(tab) == "The Lighthouse 9 pieces, 1 spare" and mismatch(tab) == 218
    tab.reload()
    expect not tab.is_visible(complaint)
    tab.close()
  }
}

test "a removed sketch's link adds it again, with nothing hung" {
  set_time_limit(120s)
  tab = tab_with_painted(["Buoy", "Bell"])
  address = copy_link(tab, "Buoy")
  remove_sketch(tab, "Buoy")
  tab.visit(address)
  expect title(tab) == "Buoy 6 pieces, 3 spare" and hung_count(tab) == 0
  expect your_own(tab) == ["Buoy 6 pieces", "Bell ✓ Finished"]
}

test "links are listed newest first, through a move and a reload, and the last one reopens" {
  set_time_limit(120s)
  tab = tab_with_painted(["Mine"])
  for name in ["Buoy", "Bell", "Boom", "Bell"] {
    wait(1s)
    tab.visit("/" + link_to(name))
  }

  tab.reload()
  expect title(tab) == "Bell 6 pieces, 3 spare"
  expect your_own(tab) == ["Boom 6 pieces", "Bell 6 pieces", "Buoy 6 pieces", "Mine ✓ Finished"]
  hang(tab, "thin blue slab", at(0, 100))
  tab.reload()
  expect your_own(tab) == ["Boom 6 pieces", "Bell 1 of 4 spots", "Buoy 6 pieces", "Mine ✓ Finished"]

  // This changes the list, which takes in the links' sketches.
  remove_sketch(tab, "Mine")
  tab.reload()
  expect your_own(tab) == ["Boom 6 pieces", "Bell 1 of 4 spots", "Buoy 6 pieces"]
}

test "a link's sketch that's removed in another tab goes, even from a tab that slept through it" {
  set_time_limit(120s)
  (tab, other) = (open_tab("/" + link_to("Buoy")), open_tab("/", browser: "other"))
  before = saves_in(tab)
  load_with(other, before)
  remove_sketch(other, "Buoy")
  write_changes(tab, before, saves_in(other), is_heard: each(true, false))
  hang_one(tab)
  expect title(tab) == "First Boat 6 pieces, 1 spare" and your_own(tab).is_empty()
  expect saved_sketches(tab).is_empty()
}

test "a link's sketch can be played when nothing can be saved" {
  set_time_limit(120s)
  tab = open_game()
  tab.set_storage_full(true)
  tab.visit("/" + link_to("Buoy"))
  hang(tab, "thin blue slab", at(0, 100))
  expect title(tab) == "Buoy 6 pieces, 3 spare" and your_own(tab) == ["Buoy 1 of 4 spots"]
}

test "a link's sketch that's damaged costs only itself" {
  set_time_limit(120s)
  tab = open_tab("/" + link_to("Buoy"))
  for key, text in saves_in(tab) { tab.store(:unsent, key, text[1..], is_heard: false) }
  tab.visit("/?afresh" + link_to("Bell"))
  expect title(tab) == "Bell 6 pieces, 3 spare" and your_own(tab) == ["Bell 6 pieces"]
}

test "painting a sketch that a link has brought only opens it, with its progress" {
  set_time_limit(120s)
  tab = open_game()
  tab.visit("/" + link_to("Buoy"))
  place(tab, "thin blue slab", 0, 100)
  expect mismatch(tab) == 48
  make_your_own(tab)
  expect title(tab) == "Your draft 6 pieces, 6 spare"
  tab.reload()
  expect title(tab) == "Your draft 6 pieces, 6 spare"

  place(tab, "thin blue slab", 0, 100)
  place(tab, "thin brown pebble", 0, 50, degrees: 45)
  place(tab, "thin blue wedge", 0, -150, degrees: 90)
  paint_as(tab, "Buoy")
  for is_reloaded in [false, true] {
    if is_reloaded { tab.reload() }
    expect title(tab) == "Buoy 6 pieces, 3 spare" and hung_count(tab) == 1 and mismatch(tab) == 48
    expect your_own(tab) == ["Buoy 1 of 4 spots"]
  }
}

test "Next sketch goes from a link's sketch to one that was painted, and then to First Boat" {
  set_time_limit(120s)
  tab = tab_with_painted(["Mine"])
  tab.visit("/" + link_to("Bell"))
  expect title(tab) == "Bell 6 pieces, 3 spare" and mismatch(tab) == 72
  place(tab, "thin blue slab", 0, 100)
  place(tab, "thin brown pebble", 0, 50, degrees: 45)
  place(tab, "thin blue wedge", 0, -150, degrees: 90)
  expect your_own(tab) == ["Bell ✓ Finished", "Mine ✓ Finished"]
  tab.click("Next sketch")
  expect title(tab) == "Mine 6 pieces, 3 spare" and mismatch(tab) == 0
  tab.reload()
  expect title(tab) == "Mine 6 pieces, 3 spare"
  tab.click("Next sketch")
  expect title(tab) == "First Boat 6 pieces, 1 spare" and mismatch(tab) == 158
}

test "removing a link's open sketch goes to First Boat, and not to the sketch before the link" {
  set_time_limit(120s)
  tab = open_game()
  open_sketch(tab, "The Lighthouse")
  for name in ["Buoy", "Bell"] { tab.visit("/" + link_to(name)) }
  remove_sketch(tab, "Buoy")
  tab.reload()
  expect title(tab) == "Bell 6 pieces, 3 spare" and your_own(tab) == ["Bell 6 pieces"]
  remove_sketch(tab, "Bell")
  expect title(tab) == "First Boat 6 pieces, 1 spare"
  tab.reload()
  expect title(tab) == "First Boat 6 pieces, 1 spare" and your_own(tab).is_empty()
}
