// The things that a player does to the saves, for the tests that race them against a link or a
// crash.
import test_tabs { BrowserTab }
import ./hangings { link_to }
import ./painter { make_your_own, paint_as, remove_sketch, tab_with_painted }
import ./player { hang_one, open_sketch }
import ./saves { Saves, load_with, saves_in }

pub type Deed = move_on_page | move_on_own | move_on_linked | paint | follow_link | remove_linked

pub fn move_on(tab: BrowserTab, name: Str) {
  open_sketch(tab, name)
  hang_one(tab)
}

// "Mine" has been painted, "Old" has come by a link, and First Boat is open.
pub fn tab_with_a_past() -> BrowserTab {
  tab = tab_with_painted(["Mine"])
  tab.visit("/" + link_to("Old"))
  open_sketch(tab, "First Boat")
  tab
}

// Loads the page with these saves, does the deed, and returns the saves that it leaves.
pub fn saves_after(tab: BrowserTab, before: Saves, deed: Deed) -> Saves {
  load_with(tab, before)
  match deed {
    :move_on_page => move_on(tab, "The Lighthouse")
    :move_on_own => move_on(tab, "Mine")
    :move_on_linked => move_on(tab, "Old")
    :paint => {
      make_your_own(tab)
      paint_as(tab, "New")
    }
    :follow_link => tab.visit("/" + link_to("New"))
    :remove_linked => remove_sketch(tab, "Old")
  }

  saves_in(tab)
}
