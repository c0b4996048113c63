// Works out afresh what the page should say about a hanging. Of the rules' code it uses only
// `covers`, so keep it apart from the rest.
import test_tabs { BrowserTab, css }
import ../rules/glass { Tint }
import ../rules/light { Piece, Pose, Spot }
import ../rules/sketch { Sketch }
import ./player { advice, mismatch, offer, title }

table amounts(tint: Tint) -> List<Int> {
  :green   => [7, 2, 5]
  :brown   => [2, 5, 11]
  :blue    => [8, 3, 1]
  :frosted => [1, 1, 1]
}

fn absorbed(sketch: Sketch, poses: [Pose], spot: Spot) -> List<Int> {
  var total: List<Int> = [0, 0, 0]
  for i, pose in poses {
    glass = sketch.pieces[i].glass
    if not (Piece { glass, pose }).covers(spot.at) { continue }
    for color, amount in amounts(glass.tint) {
      total[color] += if glass.thickness == :thick { 2 * amount } else { amount }
    }
  }

  total
}

fn off_by(sketch: Sketch, poses: [Pose], spot: Spot) -> Int {
  wanted = absorbed(sketch, sketch.pieces.map(piece => piece.pose), spot)
  actual = absorbed(sketch, poses, spot)
  [0, 1, 2].sum(color => (wanted[color] - actual[color]).abs())
}

pub fn total_off(sketch: Sketch, poses: [Pose]) -> Int {
  sketch.spots.sum(spot => off_by(sketch, poses, spot))
}

fn total_without(sketch: Sketch, take poses: List<Pose>, index: Int) -> Int {
  poses[index].place = none
  total_off(sketch, poses)
}

pub fn worst_piece(sketch: Sketch, poses: [Pose]) -> Int? {
  List
    .filled_by(poses.size, index => index)
    .filter(index => total_without(sketch, poses, index) < total_off(sketch, poses))
    .min_by(index => (total_without(sketch, poses, index), not is_misplaced(sketch, poses, index)))
}

pub fn without(take poses: List<Pose>, indexes: [Int]) -> List<Pose> {
  for index in indexes { poses[index].place = none }
  poses
}

// How much darker than it asks for each spot is, in each color.
fn excess(sketch: Sketch, poses: [Pose]) -> List<Int> {
  sketch.spots.flat_map(spot => {
    wanted = absorbed(sketch, sketch.pieces.map(piece => piece.pose), spot)
    actual = absorbed(sketch, poses, spot)
    [0, 1, 2].map(color => actual[color] - wanted[color])
  })
}

data Choice { taken: List<Int> = [], well_placed: Int = 0, excess: List<Int> }

// The pieces that "Take them down" should take, found by trying every choice of hung pieces. It's
// empty if there should be no offer.
pub fn offered_pieces(sketch: Sketch, poses: [Pose]) -> List<Int> {
  named = worst_piece(sketch, poses) else return []
  now = excess(sketch, poses)
  var choices: List<Choice> = [Choice { excess: now }]
  for index in reverse 0..poses.size {
    if poses[index].place is none { continue }
    after = excess(sketch, without(poses, [index]))
    is_well_placed = not is_misplaced(sketch, poses, index)
    with_it = choices.map(it => Choice {
      taken: [index] + it.taken,
      well_placed: it.well_placed + if is_well_placed { 1 } else { 0 },
      excess: List.filled_by(now.size, i => it.excess[i] + after[i] - now[i]),
    })

    if index == named { choices = with_it } else { choices.append(with_it) }
  }

  best = choices.min_by(it => (it.excess.sum(gap => gap.abs()), it.well_placed, it.taken.size))
  if best is some(choice) and choice.taken.size >= 2 { choice.taken } else { [] }
}

pub fn is_misplaced(sketch: Sketch, poses: [Pose], index: Int) -> Bool {
  painted = sketch.pieces[index]
  ours = Piece { ..painted, pose: poses[index] }
  sketch.spots.any(spot => ours.covers(spot.at) != painted.covers(spot.at))
}

pub fn expect_shown(tab: BrowserTab, sketch: Sketch, poses: [Pose]) {
  names = sketch.pieces.map(piece => piece.glass.name())
  expect title(tab).starts_with("{sketch.title} {names.size} pieces")

  offs = sketch.spots.map(spot => off_by(sketch, poses, spot))
  expect mismatch(tab) == offs.sum()
  expect tab.texts(css("#matched")) == ["{offs.count(off => off == 0)} of {offs.size} spots"]

  // The player may have sorted the rows.
  rows = tab.texts(css(".spots tbody tr"))
  expect rows.size == offs.size
  for i, off in offs {
    expect rows.any(row => row.starts_with("{i + 1} ") and row.ends_with(" {off}"))
  }

  if worst_piece(sketch, poses) is some(index) {
    promised = total_without(sketch, poses, index)
    expect advice(tab) == "Take down the {names[index]}, and the mismatch falls to {promised}."
  } else {
    expect not advice(tab).starts_with("Take down")
  }

  taken = offered_pieces(sketch, poses)
  expect tab.is_visible("Take them down") == not taken.is_empty()
  if taken.is_empty() {
    expect offer(tab) == ""
  } else {
    promised = total_off(sketch, without(poses, taken))
    expect offer(tab) == "Or take down {taken.size} pieces, for a mismatch of {promised}."
  }
}
