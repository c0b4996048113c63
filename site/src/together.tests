// Links, and whatever else is saved at the same moment or was saved just before a crash.
import test_tabs { BrowserTab, wait }
import ./testing/hangings { link_to }
import ./testing/painter { make_your_own, paint_as, remove_sketch, tab_with_painted }
import ./testing/player { at, carry, hang_one, hung_count, open_game, open_sketch, slot_of, title }
import ./testing/saves { SavedHanging, SavedSketch, Saves, load_with, read_save, save_elsewhere, saved_sketches, saves_in, write_changes }

with test_tabs

type Deed = move_on_page | move_on_own | move_on_linked | paint | follow_link | remove_linked

fn move_on(tab: BrowserTab, name: Str) {
  open_sketch(tab, name)
  hang_one(tab)
}

// "Mine" has been painted, "Old" has come by a link, and First Boat is open.
fn tab_with_a_past() -> BrowserTab {
  tab = tab_with_painted(["Mine"])
  tab.visit("/" + link_to("Old"))
  open_sketch(tab, "First Boat")
  tab
}

fn saves_after(tab: BrowserTab, before: Saves, deed: Deed) -> Saves {
  load_with(tab, before)
  match deed {
    :move_on_page => move_on(tab, "The Lighthouse")
    :move_on_own => move_on(tab, "Mine")
    :move_on_linked => move_on(tab, "Old")
    :paint => {
      make_your_own(tab)
      paint_as(tab, "New")
    }
    :follow_link => tab.visit("/" + link_to("New"))
    :remove_linked => remove_sketch(tab, "Old")
  }

  saves_in(tab)
}

test "links add their sketches and cost nothing else, whatever another tab does at that moment" {
  set_time_limit(400s)
  tab = tab_with_a_past()
  before = saves_in(tab)
  var by_links = List<Saves>()
  for name in ["L0", "L1"] {
    load_with(tab, before, fragment: link_to(name))
    by_links.push(saves_in(tab))
  }

  for deed in Deed.all {
    by_player = saves_after(tab, before, deed)
    (sketches, hangings) = (saved_sketches(tab), read_save(tab).hangings)

    // Each tab began from the same saves. The player's writes land first, in the middle or last.
    for place in 0..=2 {
      write_changes(tab, saves_in(tab), before, is_heard: false)
      for after in by_links[..place] + [by_player] + by_links[place..] {
        write_changes(tab, before, after, is_heard: false)
      }

      all = saved_sketches(tab)
      expect all.filter(it => it.picture.title.starts_with("L")).map(it => it.picture.title)
        == ["L1", "L0"]
      expect all.filter(it => not it.picture.title.starts_with("L")) == sketches
      expect read_save(tab).hangings == hangings
    }
  }
}

data Outcome { title: Text, hung: Int?, sketches: List<SavedSketch>, hangings: List<SavedHanging> }

fn outcome(tab: BrowserTab) -> Outcome {
  Outcome {
    title: title(tab),
    hung: hung_count(tab),
    sketches: saved_sketches(tab),
    hangings: read_save(tab).hangings,
  }
}

test "whatever a crash took, the page settles on what it would have shown after a clean exit" {
  set_time_limit(400s)
  deed = each(Deed.all)
  tab = tab_with_a_past()
  stale = saves_in(tab)
  latest = saves_after(tab, stale, deed)
  for fragment in ["", link_to("Buoy"), link_to("Old")] {
    load_with(tab, latest, fragment: fragment)
    clean = outcome(tab)
    load_with(tab, stale, fragment: fragment)
    write_changes(tab, stale, latest)
    expect outcome(tab) == clean
    tab.reload()
    expect outcome(tab) == clean
  }
}

// Putting back the saves erases those that were there when its own page loaded.
test "a link outlasts a recovery that's made by another tab, or after a quick reload" {
  set_time_limit(180s)
  tab = tab_with_a_past()
  stale = saves_in(tab)
  latest = saves_after(tab, stale, :paint)
  load_with(tab, latest, fragment: link_to("Buoy"))
  clean = outcome(tab)
  load_with(tab, stale, fragment: link_to("Buoy"))
  if each(false, true) { tab.reload() }
  write_changes(tab, saves_in(tab), latest)
  expect outcome(tab) == clean
  tab.reload()
  expect outcome(tab) == clean
}

test "a player who acts before the saves are put back stays there, also after a reload" {
  set_time_limit(400s)
  tab = tab_with_a_past()
  stale = saves_in(tab)
  latest = saves_after(tab, stale, each(Deed.paint, Deed.follow_link))
  for name in ["First Boat", "The Lighthouse", "Buoy", "Newer"] {
    load_with(tab, stale, fragment: if name == "Buoy" { link_to(name) } else { "" })
    loaded = saves_in(tab)
    match name {
      "First Boat" | "Buoy" => hang_one(tab)
      "Newer" => {
        make_your_own(tab)
        paint_as(tab, name)
      }
      else => move_on(tab, name)
    }

    // A recovery spares each save that the player's own hand has changed.
    var put_back = copy latest
    for key, text in saves_in(tab) {
      if loaded.get(key) != text { put_back[key] = text }
    }

    write_changes(tab, stale, put_back)
    settled = outcome(tab)
    expect settled.title.starts_with(name) and settled.hung == if name == "Newer" { 3 } else { 1 }
    if name != "Newer" {
      expect tab.is_enabled("Undo") and settled.sketches.any(it => it.picture.title == "New")
    }

    tab.reload()
    expect outcome(tab) == settled
  }
}

test "a piece that's in hand as the saves are put back stays in hand" {
  set_time_limit(180s)
  tab = open_game()
  latest = saves_after(tab, Map(), :move_on_page)
  load_with(tab, Map())
  carry(tab, slot_of(tab, "thin brown pebble"), at(156, -130))
  write_changes(tab, Map(), latest)
  tab.pointer_up()
  tab.reload()
  expect title(tab) == "First Boat 6 pieces, 1 spare" and hung_count(tab) == 1
}

test "a tab that hasn't been touched doesn't follow another to a sketch or a link" {
  set_time_limit(180s)
  busy = open_game()
  hang_one(busy)
  idle = open_game()
  move_on(busy, "The Lighthouse")
  busy.visit("/" + link_to("Buoy"))
  save_elsewhere(idle, 2, [])
  wait(1s)
  expect title(idle) == "First Boat 6 pieces, 1 spare" and hung_count(idle) == 1
}
