import math { tau }
import random { Rng }
import ./rules/geometry { fine, turns_in_circle }
import ./stage { Slot, edge_of }
import ./studio/sketchbook { drawn_count, page_of_tide, sketch_on }
import ./testing/outlines { is_filled, is_on_edge }

// A piece's outline as it's drawn, whether it's hanging or lying flat.
fn drawn_edge(piece: Piece, slot: Slot) -> List<Vector> {
  look = Sprite.resting(piece, slot)
  height = if piece.is_hung() { 1.0 } else { 0.75 }
  piece.glass.outline.points.map(point => {
    arm = (Vector.at(point) / F64(fine)).rotated(look.angle) * look.scale
    look.at + Vector { x: arm.x, y: arm.y * height }
  })
}

// Glass on the rim reaches furthest over the sill and the table.
fn loose_or_on_rim(edit rng: Rng) -> Pose {
  place = Vector.polar(265.0, tau * (0.1 + 0.3 * rng.float())).rounded()
  Pose { place: if rng.chance(0.5) { place } else { none }, turn: rng.below(24) }
}

test "a press takes the smallest piece that's drawn there, or else the one whose slot it's in" {
  set_time_limit(120s)
  page = each(0..drawn_count)
  stage = Stage(each(390.0, 1100.0), 600.0)
  sketch = sketch_on(page)
  var rng = random.new(page)
  for round in 0..12 {
    // The first round is the finished picture, whose spares lie on the sill.
    poses =
      sketch.pieces.map(piece => if round == 0 { piece.pose } else { loose_or_on_rim(edit rng) })
    game = Game(sketch, poses: poses)
    indexes = List.filled_by(poses.size, index => index)
    slots = indexes.map(index => stage.slot_for(game.pieces, index, round == 0))
    edges = indexes.map(index => drawn_edge(game.pieces[index], slots[index]))
    for _ in 0..60 {
      at = Vector { x: F64(rng.between(-310, 310)), y: F64(rng.between(200, 590)) }

      // The pointer is rounded to a whole unit of the piece.
      if edges.any(edge => is_on_edge(edge, at, within: 1.0)) { continue }
      drawn = indexes.filter(index => is_filled(edges[index], at))
      nearby = indexes.filter(index => poses[index].place is none and slots[index].has(at))
      meant = if drawn.is_empty() { nearby } else { drawn }
      expect piece_at(game, stage, at)
        == meant.min_by(index => game.pieces[index].glass.outline.area())
    }
  }
}

// The canvas's width and height, from a small phone's to a large monitor's.
const canvases: List<(F64, F64)> = [
  (162.0, 280.0), (280.0, 212.0), (390.0, 336.0), (332.0, 390.0), (864.0, 336.0), (884.0, 740.0),
  (3360.0, 2100.0),
]

// Tries each piece of a handful at every turn, on the rim and somewhere inside it.
fn try_everywhere(page: Int, check: fn(Game, Int)) {
  sketch = sketch_on(page)
  var rng = random.new(page)
  var game = Game(sketch, poses: sketch.pieces.map(_ => loose_or_on_rim(edit rng)))
  for index in 0..sketch.pieces.size {
    for turn in 0..turns_in_circle {
      for distance in [269.0, 269.0 * rng.float()] {
        place = Vector.polar(distance, tau * rng.float()).rounded()
        game.set_pose(index, Pose { place, turn })
        check(game, index)
      }
    }
  }
}

fn middle_of(piece: Piece) -> Vector { Vector.at(piece.pose.place else panic("it's hung")) }

test "a knob is wholly on the screen, leaves its piece's middle showing, and turns the piece" {
  set_time_limit(120s)
  page = each(0, 1, 2, 3, 4, 5, page_of_tide(1), page_of_tide(365))
  try_everywhere(page, (game, index) => {
    piece = game.pieces[index]
    middle = middle_of(piece)
    for (width, height) in canvases {
      stage = Stage(width, height)
      Knob { middle: knob, radius: knob_radius, .. } = Knob.of(piece, stage) else panic("it's hung")
      (shown, radius) = (stage.on_screen(knob), knob_radius * stage.scale)
      expect radius <= shown.x <= width - radius and radius <= shown.y <= height - radius
      expect (shown - stage.on_screen(middle)).length() >= radius + 5.0

      // This is on its rim, on the side that's likeliest to lie over the glass.
      near_side = knob.toward(middle, 0.99 * knob_radius / (knob - middle).length())

      // A finger that just misses it, and lands off the piece, is forgiven.
      miss = knob.toward(middle, -20.0 / stage.scale / (knob - middle).length())
      for at in [knob, near_side, if piece.covers(miss.rounded()) { knob } else { miss }] {
        var grip = grip_at(game, index, stage, at, 1) else panic("the knob is there")
        grip.follow(middle + (at - middle).rotated(tau / 4.0))
        expect grip.index == index
        expect grip.pose == Pose { ..piece.pose, turn: (piece.pose.turn + 6) % 24 }
      }
    }
  })
}

test "a press on the chosen piece's visible glass acts as it would with nothing chosen" {
  set_time_limit(120s)
  page = each(0, 1, 2, 3, 4, 5, page_of_tide(1), page_of_tide(365))
  var rng = random.new(page), presses = 0
  try_everywhere(page, (game, index) => {
    piece = game.pieces[index]
    (middle, edge) = (middle_of(piece), edge_of(piece))
    (width, height) = canvases[rng.below(canvases.size)]
    stage = Stage(width, height)
    Knob { middle: knob, radius: knob_radius, .. } = Knob.of(piece, stage) else panic("it's hung")
    around_knob = List.filled_by(24, i => {
      knob + Vector.polar(knob_radius * (1.01 + 0.5 * rng.float()), radians(i))
    })

    for at in around_knob + [middle] {
      if not is_filled(edge, at) or is_on_edge(edge, at, within: 1.0) { continue }
      grip = grip_at(game, index, stage, at, 1)
      expect grip == grip_at(game, none, stage, at, 1) and grip?.hold is some(:body(_))
      presses += 1
    }
  })

  expect presses > 48 * sketch_on(page).pieces.size
}
