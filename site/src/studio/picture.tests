import random
import ../rules/glass { Shade }
import ../testing/fairness { expect_fair }
import ../testing/hangings { buoy, hung_at, scattered }
import ./sketchbook { drawn_count }

const slab = 0
const wedge = 5

fn with_pose(take picture: Picture, index: Int, pose: Pose) -> Picture {
  picture.poses[index] = pose
  picture
}

test "Buoy has three spares, and a spot on each piece and on their overlap" {
  sketch = paint(buoy()).sketch
  expect sketch.title == "Buoy" and sketch.pieces.size == 6 and sketch.spare_count() == 3
  expect sketch.spots.map(spot => (spot.name, spot.wanted)) == [
    ("Wedge", Shade { red: 8, green: 3, blue: 1 }),
    ("Pebble", Shade { red: 2, green: 5, blue: 11 }),
    ("Pebble", Shade { red: 10, green: 8, blue: 12 }),
    ("Slab", Shade { red: 8, green: 3, blue: 1 }),
  ]
}

test "a title is 1 to 40 characters once it's trimmed, however many bytes those take" {
  longest = each("x", "ë", "🌊").repeat(40)
  expect paint(buoy(title: " \u{a0}{longest}\u{3000}\t")).sketch.title == longest
  expect paint(buoy(title: each("", "   ", "\u{a0}", longest + "x"))) fails Refusal.bad_title
}

test "the first reason to refuse is given, with the first piece at fault" {
  two = with_pose(with_pose(buoy(), slab, Pose {}), wedge, hung_at(0, -260))
  expect paint(Picture { ..two, title: "" }) fails Refusal.bad_title
  expect paint(two) fails Refusal.too_few_pieces
  expect paint(with_pose(two, slab, hung_at(0, 100))) fails Refusal.near_rim(5)
  expect paint(with_pose(two, slab, hung_at(151, 200))) fails Refusal.near_rim(0)
  expect Painted.of(with_pose(buoy(), slab, hung_at(150, 200))) is not none
}

test "a picture that no draft could hold isn't painted" {
  wild = each(271, 9_000_000_000_000_000, Int.min_value())
  expect Painted.of(with_pose(buoy(), slab, hung_at(wild, wild))) is none
  expect Painted.of(Picture { ..buoy(), poses: List.filled(each(0, 5, 7), hung_at(0, 0)) }) is none
}

test "spaces round the title and the turn of a spare make no other sketch" {
  expect paint(with_pose(buoy(title: " Buoy "), 3, Pose { turn: 7 })) == paint(buoy())
}

test "each drawn sketch, drafted just as its painter hung it, is accepted" {
  handful = each(0..drawn_count)
  poses = sketch_on(handful).pieces.map(piece => piece.pose)
  expect_fair(paint(Picture { title: "Copy", handful, poses }).sketch)
}

// A save or a link has only the picture. So if the number changes, players' sketches would come
// back with other spots or not at all, and a friend would get another sketch than the painter's.
test "whatever is painted is fair, and has the spots that it always had" {
  set_time_limit(120s)
  var rng = random.new(3), fingerprint = 0, painted = 0
  for handful in 0..371 {
    poses = scattered(handful, 250, 0.2 + 0.8 * rng.float(), edit rng).map(piece => piece.pose)
    sketch = Painted.of(Picture { title: "Any", handful, poses })?.sketch else continue
    expect_fair(sketch)
    painted += 1
    for byte in sketch.spots.map(it => it.name + json.encode(it.at)).join(";").bytes {
      fingerprint = (fingerprint * 257 + byte) % 1_000_000_007
    }
  }

  expect (painted, fingerprint) == (344, 877890140)
}
