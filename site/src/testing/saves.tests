// Reads and writes the browser's saves. These forms of them are the tests' own, so that a change to
// the page's would be noticed. Keep the two apart.
import json { Json }
import test_tabs { BrowserTab, wait }
import ../rules/geometry { Point }
import ../rules/light { Pose }
import ../studio/picture { Picture, paint }
import ../studio/sketchbook { sketch_on }
import ./player { hung_count, title }
import ./referee { expect_shown }

pub data SavedHanging { page: Int, poses: List<Pose> }
pub SavedHanging is Json

pub type SavedBookmark = draft(Int) | own(Picture)
pub SavedBookmark is Json

pub data Save {
  open_page: Int = 0,
  hangings: List<SavedHanging> = [],
  open_instead: SavedBookmark? = none,
}

pub Save is Json

pub fn read_save(tab: BrowserTab) -> Save {
  text = tab.stored(:unsent, "suncatcher") else return Save {}
  json.try_decode<Save>(text) else panic("the save can be read")
}

pub fn Save.poses_on(self, page: Int) -> List<Pose>? {
  @hangings.first_where(hanging => hanging.page == page)?.poses
}

pub data SavedDraft { handful: Int, title: Text = "", poses: List<Pose> }
pub SavedDraft is Json

pub fn saved_draft(tab: BrowserTab, handful: Int) -> List<Pose> {
  text = tab.stored(:unsent, "suncatcher-drafts") else return []
  drafts = json.try_decode<List<SavedDraft>>(text) else panic("the drafts can be read")
  drafts.first_where(draft => draft.handful == handful)?.poses else []
}

pub data SavedSketch { picture: Picture, poses: List<Pose> = [] }
pub SavedSketch is Json

// Those that links have lately brought are each under a key of their own.
pub fn saved_sketches(tab: BrowserTab) -> List<SavedSketch> {
  keys = tab.stored_keys(:unsent).filter(key => key.starts_with("suncatcher-link/"))
  texts = keys.sorted().reversed().filter_map(key => tab.stored(:unsent, key))
  arrivals = texts.map(it => json.try_decode<SavedSketch>(it) else panic("it can be read"))
  text = tab.stored(:unsent, "suncatcher-own") else return arrivals
  listed = json.try_decode<List<SavedSketch>>(text) else panic("the sketches can be read")
  arrivals.filter(new => not listed.any(it => it.picture == new.picture)) + listed
}

// Where the save has this piece of First Boat.
pub fn saved_place(tab: BrowserTab, name: Str) -> Point? {
  index = sketch_on(0).pieces.find_where(it => it.glass.name() == name) else panic("no such piece")
  (try read_save(tab).poses_on(0))[index].place
}

// Saves a hanging as another tab would.
pub fn save_elsewhere(tab: BrowserTab, page: Int, poses: [Pose], is_heard: Bool = true) {
  others = read_save(tab).hangings.filter(hanging => hanging.page != page)
  save = Save { open_page: page, hangings: others + [SavedHanging { page, poses }] }
  tab.store(:unsent, "suncatcher", json.encode(save), is_heard: is_heard)
}

// Saves a draft as another tab would, which is much quicker than hanging it.
pub fn save_draft(tab: BrowserTab, picture: Picture) {
  draft = SavedDraft { handful: picture.handful, poses: picture.poses }
  tab.store(:unsent, "suncatcher-drafts", "[{json.encode(draft)}]")
}

pub fn expect_shown_as_saved(tab: BrowserTab) {
  save = read_save(tab)
  if save.open_instead is some(:draft(handful)) {
    expect title(tab).starts_with("Your draft {sketch_on(handful).pieces.size} pieces")
    expect hung_count(tab) == saved_draft(tab, handful).count(pose => pose.place is not none)
    return
  }

  if save.open_instead is some(:own(picture)) {
    kept = saved_sketches(tab).first_where(it => it.picture == picture) else panic("it's saved")
    expect_shown(tab, paint(picture).sketch, kept.poses)
    return
  }

  sketch = sketch_on(save.open_page)
  bare = List.filled(sketch.pieces.size, Pose {})
  expect_shown(tab, sketch, save.poses_on(save.open_page) else bare)
}

// Each key's text. With these a test can play the browser's storage, which takes each key's last
// write whatever it was made from. That's so of tabs that save at the same moment, and of what's
// put back after a crash.
pub type Saves = Map<Text, Text>

pub fn saves_in(tab: BrowserTab) -> Saves {
  Map.of(tab.stored_keys(:unsent), key => (key, tab.stored(:unsent, key) else panic("it's there")))
}

// Loads the page afresh with just these saves. A visit that changes only the fragment wouldn't.
pub fn load_with(tab: BrowserTab, saves: Saves, fragment: Str = "") {
  write_changes(tab, saves_in(tab), saves, is_heard: false)
  for key in tab.stored_keys(:session) { tab.store(:session, key, none, is_heard: false) }
  wait(1s)
  tab.visit(if tab.address() == "/" { "/?afresh{fragment}" } else { "/{fragment}" })
}

// Makes the writes that led from `before` to `after`, and leaves the other keys alone. The page
// hears of them once they're all made.
pub fn write_changes(tab: BrowserTab, before: Saves, after: Saves, is_heard: Bool = true) {
  keys = (before.keys() + after.keys()).filter(key => before.get(key) != after.get(key))
  was = saves_in(tab)
  for key in keys { tab.store(:unsent, key, after.get(key), is_heard: false) }
  if not is_heard { return }

  // A write that changes nothing isn't heard.
  for key in Set.of(keys) {
    text = tab.stored(:unsent, key)
    tab.store(:unsent, key, was.get(key), is_heard: false)
    tab.store(:unsent, key, text)
  }
}
