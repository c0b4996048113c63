// Lets a test play the browser's storage, which takes each key's last write whatever it was made
// from. That's so of tabs that save at the same moment, and of what's put back after a crash.
import test_tabs { BrowserTab, wait }

pub type Saves = Map<Text, Text>

pub fn saves_in(tab: BrowserTab) -> Saves {
  Map.of(tab.stored_keys(:unsent), key => (key, tab.stored(:unsent, key) else panic("it's there")))
}

// Loads the page afresh with just these saves. A visit that changes only the fragment wouldn't.
pub fn load_with(tab: BrowserTab, saves: Saves, fragment: Str = "") {
  write_changes(tab, saves_in(tab), saves, is_heard: false)
  for key in tab.stored_keys(:session) { tab.store(:session, key, none, is_heard: false) }
  wait(1s)
  tab.visit(if tab.address() == "/" { "/?afresh{fragment}" } else { "/{fragment}" })
}

// Makes the writes that led from `before` to `after`, and leaves the other keys alone. The page
// hears of them once they're all made.
pub fn write_changes(tab: BrowserTab, before: Saves, after: Saves, is_heard: Bool = true) {
  keys = (before.keys() + after.keys()).filter(key => before.get(key) != after.get(key))
  was = saves_in(tab)
  for key in keys { tab.store(:unsent, key, after.get(key), is_heard: false) }
  if not is_heard { return }

  // A write that changes nothing isn't heard.
  for key in Set.of(keys) {
    text = tab.stored(:unsent, key)
    tab.store(:unsent, key, was.get(key), is_heard: false)
    tab.store(:unsent, key, text)
  }
}
