// Tabs that save at the same moment each begin from the same saves, and don't see the others'
// writes.
import test_tabs { BrowserTab }
import ./painter { link_to, make_your_own, paint_as, remove_sketch, tab_with_painted, your_own }
import ./player { hung_count, open_sketch, title }
import ./saves { saves_in, tab_with, write_changes }

with test_tabs

type Deed = move_on_page | move_on_own | move_on_linked | paint | remove | remove_linked

fn move_on(tab: BrowserTab, title: Str) {
  open_sketch(tab, title)
  for key in ["n", "h"] { tab.press(key) }
}

fn carry_out(tab: BrowserTab, deed: Deed) {
  match deed {
    :move_on_page => move_on(tab, "First Boat")
    :move_on_own => move_on(tab, "Mine")
    :move_on_linked => move_on(tab, "Old")
    :paint => {
      make_your_own(tab)
      paint_as(tab, "New")
    }
    :remove => remove_sketch(tab, "Mine")
    :remove_linked => remove_sketch(tab, "Old")
  }
}

test "links add their sketches and cost nothing else, whatever another tab does at that moment" {
  set_time_limit(240s)
  deed = each(Deed.all)
  player = tab_with_painted(["Mine"])
  player.visit("/" + link_to("Old"))
  before = saves_in(player)
  var written = List<Map<Text, Text>>()
  for name in ["L0", "L1"] {
    tab = tab_with(before, name, fragment: link_to(name))
    written.push(saves_in(tab))
    tab.close()
  }

  carry_out(player, deed)
  expected = your_own(player) + ["L0 6 pieces", "L1 6 pieces"]

  // The player's writes land first, in the middle or last.
  written.insert(Int(deed) % 3, saves_in(player))
  tab = tab_with(before, "all")
  for after in written { write_changes(tab, before, after) }
  tab.reload()
  expect your_own(tab).sorted() == expected.sorted()
  open_sketch(tab, "First Boat")
  expect hung_count(tab) == if deed == :move_on_page { 1 } else { 0 }
}
