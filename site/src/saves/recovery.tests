// What the page settles on when the saves that a crash took are put back.
import test_tabs { BrowserTab }
import ../testing/deeds { Deed, move_on, saves_after, tab_with_a_past }
import ../testing/hangings { link_to }
import ../testing/painter { make_your_own, paint_as }
import ../testing/player { at, carry, hang_one, hung_count, open_game, slot_of, title }
import ../testing/saves {
  SavedHanging, SavedSketch, load_with, read_save, saved_sketches, saves_in, write_changes,
}

with test_tabs

data Outcome { title: Text, hung: Int?, sketches: List<SavedSketch>, hangings: List<SavedHanging> }

fn outcome(tab: BrowserTab) -> Outcome {
  Outcome {
    title: title(tab),
    hung: hung_count(tab),
    sketches: saved_sketches(tab),
    hangings: read_save(tab).hangings,
  }
}

test "whatever a crash took, the page settles on what it would have shown after a clean exit" {
  set_time_limit(400s)
  deed = each(Deed.all)
  tab = tab_with_a_past()
  stale = saves_in(tab)
  latest = saves_after(tab, stale, deed)
  for fragment in ["", link_to("Buoy"), link_to("Old")] {
    load_with(tab, latest, fragment: fragment)
    clean = outcome(tab)
    load_with(tab, stale, fragment: fragment)
    write_changes(tab, stale, latest)
    expect outcome(tab) == clean
    tab.reload()
    expect outcome(tab) == clean
  }
}

// Putting back the saves erases those that were there when its own page loaded.
test "a link outlasts a recovery that's made by another tab, or after a quick reload" {
  set_time_limit(180s)
  tab = tab_with_a_past()
  stale = saves_in(tab)
  latest = saves_after(tab, stale, :paint)
  load_with(tab, latest, fragment: link_to("Buoy"))
  clean = outcome(tab)
  load_with(tab, stale, fragment: link_to("Buoy"))
  if each(false, true) { tab.reload() }
  write_changes(tab, saves_in(tab), latest)
  expect outcome(tab) == clean
  tab.reload()
  expect outcome(tab) == clean
}

test "a tab that's in the background saves its link again as soon as a recovery has erased it" {
  set_time_limit(180s)
  tab = open_game()
  latest = saves_after(tab, Map(), :move_on_page)
  load_with(tab, Map(), fragment: link_to("Buoy"))
  tab.hide()
  write_changes(tab, saves_in(tab), latest)
  expect saved_sketches(tab).map(it => it.picture.title) == ["Buoy"]
}

test "a player who acts before the saves are put back stays there, also after a reload" {
  set_time_limit(400s)
  tab = tab_with_a_past()
  stale = saves_in(tab)
  latest = saves_after(tab, stale, each(Deed.paint, Deed.follow_link))
  for name in ["First Boat", "The Lighthouse", "Buoy", "Newer"] {
    load_with(tab, stale, fragment: if name == "Buoy" { link_to(name) } else { "" })
    loaded = saves_in(tab)
    match name {
      "First Boat" | "Buoy" => hang_one(tab)
      "Newer" => {
        make_your_own(tab)
        paint_as(tab, name)
      }
      else => move_on(tab, name)
    }

    // A recovery spares each save that the player's own hand has changed.
    var put_back = copy latest
    for key, text in saves_in(tab) {
      if loaded.get(key) != text { put_back[key] = text }
    }

    write_changes(tab, stale, put_back)
    settled = outcome(tab)
    expect settled.title.starts_with(name) and settled.hung == if name == "Newer" { 3 } else { 1 }
    if name != "Newer" {
      expect tab.is_enabled("Undo") and settled.sketches.any(it => it.picture.title == "New")
    }

    tab.reload()
    expect outcome(tab) == settled
  }
}

test "a piece that's in hand as the saves are put back stays in hand" {
  set_time_limit(180s)
  tab = open_game()
  latest = saves_after(tab, Map(), :move_on_page)
  load_with(tab, Map())
  carry(tab, slot_of(tab, "thin brown pebble"), at(156, -130))
  write_changes(tab, Map(), latest)
  tab.pointer_up()
  tab.reload()
  expect title(tab) == "First Boat 6 pieces, 1 spare" and hung_count(tab) == 1
}
