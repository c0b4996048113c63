// Works out afresh what the page should say about a hanging. Of the rules' code it uses only
// `covers`, so keep it apart from the rest.
import json { Json }
import test_tabs { BrowserTab, css }
import ./player { advice, hung_count, mismatch, offer, title }
import ../rules/geometry { Point }
import ../rules/glass { Tint }
import ../rules/light { Piece, Pose, Spot }
import ../rules/sketch { Sketch }
import ../studio/picture { Picture, paint }
import ../studio/sketchbook { sketch_on }

table amounts(tint: Tint) -> List<Int> {
  :green   => [7, 2, 5]
  :brown   => [2, 5, 11]
  :blue    => [8, 3, 1]
  :frosted => [1, 1, 1]
}

fn absorbed(sketch: Sketch, poses: [Pose], spot: Spot) -> List<Int> {
  var total: List<Int> = [0, 0, 0]
  for i, pose in poses {
    glass = sketch.pieces[i].glass
    if not (Piece { glass, pose }).covers(spot.at) { continue }
    for color, amount in amounts(glass.tint) {
      total[color] += if glass.thickness == :thick { 2 * amount } else { amount }
    }
  }

  total
}

fn off_by(sketch: Sketch, poses: [Pose], spot: Spot) -> Int {
  wanted = absorbed(sketch, sketch.pieces.map(piece => piece.pose), spot)
  actual = absorbed(sketch, poses, spot)
  [0, 1, 2].sum(color => (wanted[color] - actual[color]).abs())
}

pub fn total_off(sketch: Sketch, poses: [Pose]) -> Int {
  sketch.spots.sum(spot => off_by(sketch, poses, spot))
}

fn total_without(sketch: Sketch, take poses: List<Pose>, index: Int) -> Int {
  poses[index].place = none
  total_off(sketch, poses)
}

pub fn worst_piece(sketch: Sketch, poses: [Pose]) -> Int? {
  List
    .filled_by(poses.size, index => index)
    .filter(index => total_without(sketch, poses, index) < total_off(sketch, poses))
    .min_by(index => (total_without(sketch, poses, index), not is_misplaced(sketch, poses, index)))
}

pub fn without(take poses: List<Pose>, indexes: [Int]) -> List<Pose> {
  for index in indexes { poses[index].place = none }
  poses
}

// How much darker than it asks for each spot is, in each color.
fn excess(sketch: Sketch, poses: [Pose]) -> List<Int> {
  sketch.spots.flat_map(spot => {
    wanted = absorbed(sketch, sketch.pieces.map(piece => piece.pose), spot)
    actual = absorbed(sketch, poses, spot)
    [0, 1, 2].map(color => actual[color] - wanted[color])
  })
}

data Choice { taken: List<Int> = [], well_placed: Int = 0, excess: List<Int> }

// The pieces that "Take them down" should take, found by trying every choice of hung pieces. It's
// empty if there should be no offer.
pub fn offered_pieces(sketch: Sketch, poses: [Pose]) -> List<Int> {
  named = worst_piece(sketch, poses) else return []
  now = excess(sketch, poses)
  var choices: List<Choice> = [Choice { excess: now }]
  for index in reverse 0..poses.size {
    if poses[index].place is none { continue }
    after = excess(sketch, without(poses, [index]))
    is_well_placed = not is_misplaced(sketch, poses, index)
    with_it = choices.map(it => Choice {
      taken: [index] + it.taken,
      well_placed: it.well_placed + if is_well_placed { 1 } else { 0 },
      excess: List.filled_by(now.size, i => it.excess[i] + after[i] - now[i]),
    })

    if index == named { choices = with_it } else { choices.append(with_it) }
  }

  best = choices.min_by(it => (it.excess.sum(gap => gap.abs()), it.well_placed, it.taken.size))
  if best is some(choice) and choice.taken.size >= 2 { choice.taken } else { [] }
}

pub fn is_misplaced(sketch: Sketch, poses: [Pose], index: Int) -> Bool {
  painted = sketch.pieces[index]
  ours = Piece { ..painted, pose: poses[index] }
  sketch.spots.any(spot => ours.covers(spot.at) != painted.covers(spot.at))
}

pub fn expect_shown(tab: BrowserTab, sketch: Sketch, poses: [Pose]) {
  names = sketch.pieces.map(piece => piece.glass.name())
  expect title(tab).starts_with("{sketch.title} {names.size} pieces")

  offs = sketch.spots.map(spot => off_by(sketch, poses, spot))
  expect mismatch(tab) == offs.sum()
  expect tab.texts(css("#matched")) == ["{offs.count(off => off == 0)} of {offs.size} spots"]

  // The player may have sorted the rows.
  rows = tab.texts(css(".spots tbody tr"))
  expect rows.size == offs.size
  for i, off in offs {
    expect rows.any(row => row.starts_with("{i + 1} ") and row.ends_with(" {off}"))
  }

  if worst_piece(sketch, poses) is some(index) {
    promised = total_without(sketch, poses, index)
    expect advice(tab) == "Take down the {names[index]}, and the mismatch falls to {promised}."
  } else {
    expect not advice(tab).starts_with("Take down")
  }

  taken = offered_pieces(sketch, poses)
  expect tab.is_visible("Take them down") == not taken.is_empty()
  if taken.is_empty() {
    expect offer(tab) == ""
  } else {
    promised = total_off(sketch, without(poses, taken))
    expect offer(tab) == "Or take down {taken.size} pieces, for a mismatch of {promised}."
  }
}

pub data SavedHanging { page: Int, poses: List<Pose> }
pub SavedHanging is Json

pub type SavedBookmark = draft(Int) | own(Picture)
pub SavedBookmark is Json

pub data Save {
  open_page: Int = 0,
  hangings: List<SavedHanging> = [],
  open_instead: SavedBookmark? = none,
}

pub Save is Json

pub fn read_save(tab: BrowserTab) -> Save {
  text = tab.stored(:unsent, "suncatcher") else return Save {}
  json.try_decode<Save>(text) else panic("the save can be read")
}

pub fn Save.poses_on(self, page: Int) -> List<Pose>? {
  @hangings.first_where(hanging => hanging.page == page)?.poses
}

pub data SavedDraft { handful: Int, title: Text = "", poses: List<Pose> }
pub SavedDraft is Json

pub fn saved_draft(tab: BrowserTab, handful: Int) -> List<Pose> {
  text = tab.stored(:unsent, "suncatcher-drafts") else return []
  drafts = json.try_decode<List<SavedDraft>>(text) else panic("the drafts can be read")
  drafts.first_where(draft => draft.handful == handful)?.poses else []
}

pub data SavedSketch { picture: Picture, poses: List<Pose> = [] }
pub SavedSketch is Json

// Those that links have lately brought are each under a key of their own.
pub fn saved_sketches(tab: BrowserTab) -> List<SavedSketch> {
  keys = tab.stored_keys(:unsent).filter(key => key.starts_with("suncatcher-link/"))
  texts = keys.sorted().reversed().filter_map(key => tab.stored(:unsent, key))
  arrivals = texts.map(it => json.try_decode<SavedSketch>(it) else panic("it can be read"))
  text = tab.stored(:unsent, "suncatcher-own") else return arrivals
  listed = json.try_decode<List<SavedSketch>>(text) else panic("the sketches can be read")
  arrivals.filter(new => not listed.any(it => it.picture == new.picture)) + listed
}

// Where the save has this piece of First Boat.
pub fn saved_place(tab: BrowserTab, name: Str) -> Point? {
  index = sketch_on(0).pieces.find_where(it => it.glass.name() == name) else panic("no such piece")
  (try read_save(tab).poses_on(0))[index].place
}

// Saves a hanging as another tab would.
pub fn save_elsewhere(tab: BrowserTab, page: Int, poses: [Pose], is_heard: Bool = true) {
  others = read_save(tab).hangings.filter(hanging => hanging.page != page)
  save = Save { open_page: page, hangings: others + [SavedHanging { page, poses }] }
  tab.store(:unsent, "suncatcher", json.encode(save), is_heard: is_heard)
}

pub fn expect_shown_as_saved(tab: BrowserTab) {
  save = read_save(tab)
  if save.open_instead is some(:draft(handful)) {
    expect title(tab).starts_with("Your draft {sketch_on(handful).pieces.size} pieces")
    expect hung_count(tab) == saved_draft(tab, handful).count(pose => pose.place is not none)
    return
  }

  if save.open_instead is some(:own(picture)) {
    kept = saved_sketches(tab).first_where(it => it.picture == picture) else panic("it's saved")
    expect_shown(tab, paint(picture).sketch, kept.poses)
    return
  }

  sketch = sketch_on(save.open_page)
  bare = List.filled(sketch.pieces.size, Pose {})
  expect_shown(tab, sketch, save.poses_on(save.open_page) else bare)
}
