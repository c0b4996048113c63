import math { tau }
import random { Rng }
import ./coverage { is_filled, is_on_edge }
import ./rules/geometry { fine }
import ./stage { Slot }
import ./studio/sketchbook { drawn_count, sketch_on }

// A piece's outline as it's drawn, whether it's hanging or lying flat.
fn drawn_edge(piece: Piece, slot: Slot) -> List<Vector> {
  look = Sprite.resting(piece, slot)
  height = if piece.is_hung() { 1.0 } else { 0.75 }
  piece.glass.outline.points.map(point => {
    arm = (Vector.at(point) / F64(fine)).rotated(look.angle) * look.scale
    look.at + Vector { x: arm.x, y: arm.y * height }
  })
}

// Glass on the rim reaches furthest over the sill and the table.
fn loose_or_on_rim(edit rng: Rng) -> Pose {
  place = Vector.polar(265.0, tau * (0.1 + 0.3 * rng.float())).rounded()
  Pose { place: if rng.chance(0.5) { place } else { none }, turn: rng.below(24) }
}

test "a press takes the smallest piece that's drawn there, or else the one whose slot it's in" {
  set_time_limit(120s)
  page = each(0..drawn_count)
  stage = Stage(each(390.0, 1100.0), 600.0)
  sketch = sketch_on(page)
  var rng = random.new(page)
  for round in 0..12 {
    // The first round is the finished picture, whose spares lie on the sill.
    poses =
      sketch.pieces.map(piece => if round == 0 { piece.pose } else { loose_or_on_rim(edit rng) })
    game = Game(sketch, poses: poses)
    indexes = List.filled_by(poses.size, index => index)
    slots = indexes.map(index => stage.slot_for(game.pieces, index, round == 0))
    edges = indexes.map(index => drawn_edge(game.pieces[index], slots[index]))
    for _ in 0..60 {
      at = Vector { x: F64(rng.between(-310, 310)), y: F64(rng.between(200, 590)) }

      // The pointer is rounded to a whole unit of the piece.
      if edges.any(edge => is_on_edge(edge, at, within: 1.0)) { continue }
      drawn = indexes.filter(index => is_filled(edges[index], at))
      nearby = indexes.filter(index => poses[index].place is none and slots[index].has(at))
      meant = if drawn.is_empty() { nearby } else { drawn }
      expect piece_at(game, stage, at)
        == meant.min_by(index => game.pieces[index].glass.outline.area())
    }
  }
}
