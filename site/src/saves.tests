// Lets a test play the browser's storage, which takes each key's last write whatever it was made
// from. That's so of tabs that save at the same moment, and of what's put back after a crash.
import test_tabs { BrowserTab, open_tab, wait }

pub type Saves = Map<Text, Text>

pub fn saves_in(tab: BrowserTab) -> Saves {
  Map.of(tab.stored_keys(:unsent), key => (key, tab.stored(:unsent, key) else panic("it's there")))
}

// Loads the page in a browser of its own, which has just these saves. Only an open page can be
// given them, and the query makes it load afresh.
pub fn tab_with(saves: Saves, browser: Str, fragment: Str = "") -> BrowserTab {
  tab = open_tab("/", browser: browser)
  tab.set_frame_rate(4)
  for key, text in saves { tab.store(:unsent, key, text, is_heard: false) }
  wait(1s)
  tab.visit("/?afresh{fragment}")
  tab
}

// Makes the writes that led from `before` to `after`, and leaves the other keys alone. The page
// hears of them once they're all made.
pub fn write_changes(tab: BrowserTab, before: Saves, after: Saves, is_heard: Bool = true) {
  keys = (before.keys() + after.keys()).filter(key => before.get(key) != after.get(key))
  for key in keys { tab.store(:unsent, key, after.get(key), is_heard: false) }
  for key in keys {
    tab.store(:unsent, key, tab.stored(:unsent, key), is_heard: is_heard)
  }
}
