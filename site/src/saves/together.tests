// Tabs that save at the same moment.
import test_tabs { wait }
import ../testing/deeds { Deed, move_on, saves_after, tab_with_a_past }
import ../testing/hangings { link_to }
import ../testing/player { hang_one, hung_count, open_game, title }
import ../testing/saves {
  Saves, load_with, read_save, save_elsewhere, saved_sketches, saves_in, write_changes,
}

with test_tabs

test "links add their sketches and cost nothing else, whatever another tab does at that moment" {
  set_time_limit(400s)
  tab = tab_with_a_past()
  before = saves_in(tab)
  var by_links = List<Saves>()
  for name in ["L0", "L1"] {
    load_with(tab, before, fragment: link_to(name))
    by_links.push(saves_in(tab))
  }

  for deed in Deed.all {
    by_player = saves_after(tab, before, deed)
    (sketches, hangings) = (saved_sketches(tab), read_save(tab).hangings)

    // Each tab began from the same saves. The player's writes land first, in the middle or last.
    for place in 0..=2 {
      write_changes(tab, saves_in(tab), before, is_heard: false)
      for after in by_links[..place] + [by_player] + by_links[place..] {
        write_changes(tab, before, after, is_heard: false)
      }

      all = saved_sketches(tab)
      expect all.filter(it => it.picture.title.starts_with("L")).map(it => it.picture.title)
        == ["L1", "L0"]
      expect all.filter(it => not it.picture.title.starts_with("L")) == sketches
      expect read_save(tab).hangings == hangings
    }
  }
}

test "a tab that hasn't been touched doesn't follow another to a sketch or a link" {
  set_time_limit(180s)
  busy = open_game()
  hang_one(busy)
  idle = open_game()
  move_on(busy, "The Lighthouse")
  busy.visit("/" + link_to("Buoy"))
  save_elsewhere(idle, 2, [])
  wait(1s)
  expect title(idle) == "First Boat 6 pieces, 1 spare" and hung_count(idle) == 1
}
