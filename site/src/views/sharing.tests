import test_tabs { BrowserTab, css, open_tab, wait }
import ../painter { asked_shades, buoy, hung_at, remove_sketch, tab_with_painted, your_own }
import ../player { at, hang, hung_count, mismatch, open_game, open_sketch, title }
import ../referee { saved_sketches }

with test_tabs

const complaint = "That link doesn't hold a sketch."

// Returns the link without the site's name.
fn copy_link(tab: BrowserTab, title: Str) -> Text {
  tab.click("Sketchbook")
  tab.click("Copy link to {title}")
  expect tab.texts(css(".own [role=status]")).has("Link copied.")
  tab.click("Close")
  (site, some(fragment)) = (tab.copied() else "").cut('#') else panic("a link was copied")
  expect site.starts_with("http") and site.ends_with("/")
  "/#{fragment}"
}

test "a link gives a friend the sketch with nothing hung, keeps their progress and acts once" {
  set_time_limit(120s)
  name = "Zoë & <b>Al</b> #1 100%?"
  painter = tab_with_painted([name])
  address = copy_link(painter, name)
  friend = open_tab(address, browser: "friend")
  friend.set_frame_rate(4)
  expect title(friend) == "{name} 6 pieces, 3 spare" and hung_count(friend) == 0
  expect friend.texts(css(".spots td:first-child")) == ["1 Wedge", "2 Pebble", "3 Pebble", "4 Slab"]
  expect asked_shades(friend) == asked_shades(painter)
  expect saved_sketches(friend).map(it => it.picture) == [buoy(title: name)]

  hang(friend, "thin blue slab", at(0, 100))
  open_sketch(friend, "The Harbor")
  friend.visit(address)
  expect hung_count(friend) == 1 and your_own(friend) == ["{name} 1 of 4 spots"]
  open_sketch(friend, "The Lighthouse")
  friend.reload()
  expect title(friend) == "The Lighthouse 9 pieces, 1 spare" and not friend.is_visible(complaint)
}

test "a link that's cut short, garbled or too near the rim adds nothing, and says so once" {
  set_time_limit(120s)
  var refused = buoy()
  refused.poses[5] = hung_at(0, -260, turn: 6)
  whole = link.fragment_for(buoy())
  first = open_game()
  open_sketch(first, "The Lighthouse")
  for fragment in [whole[..whole.size - 1], link.fragment_for(refused), "sk", "sketch=%E0%A4%"] {
    tab = open_tab("/#{fragment}")
    expect tab.is_visible(complaint) and saved_sketches(tab).is_empty()
    expect title(tab) == "The Lighthouse 9 pieces, 1 spare" and mismatch(tab) == 218
    tab.reload()
    expect not tab.is_visible(complaint)
    tab.close()
  }
}

test "a removed sketch's link adds it again, with nothing hung" {
  set_time_limit(120s)
  tab = tab_with_painted(["Buoy", "Bell"])
  address = copy_link(tab, "Buoy")
  remove_sketch(tab, "Buoy")
  tab.visit(address)
  expect title(tab) == "Buoy 6 pieces, 3 spare" and hung_count(tab) == 0
  expect your_own(tab) == ["Buoy 6 pieces", "Bell ✓ Finished"]
}
