// What a stack of glass does to the light, and how far that is from what a sketch asks for.
import json { Json }
import ./geometry { Point, Turn }
import ./glass { Glass, Shade }

// A piece with no `place` is lying on the table, where no light passes through it.
pub data Pose { place: Point? = none, turn: Turn = 0 }
pub Pose is Json

pub data Piece { glass: Glass, pose: Pose }

pub fn Piece.is_hung(self) -> Bool { @pose.place is not none }

pub fn Piece.covers(self, point: Point) -> Bool {
  claim if result { @is_hung() }

  place = @pose.place else return false
  @glass.outline.encloses(point.minus(place), @pose.turn)
}

pub fn Piece.absorbs_at(self, point: Point) -> Shade {
  if @covers(point) { @glass.absorbs() } else { Shade {} }
}

// This is `covers` for proofs, which need an answer even where that would overflow.
pub spec fn is_over(piece: Piece, point: Point) -> Bool {
  piece.covers(point) returns _ and piece.covers(point)
}

// The rules as "How to play" gives them. The claims hold the code to these, so keep the two apart.
pub spec fn red_over(pieces: [Piece], point: Point) -> Int {
  pieces.sum(piece => if is_over(piece, point) { piece.glass.absorbs().red } else { 0 })
}

pub spec fn green_over(pieces: [Piece], point: Point) -> Int {
  pieces.sum(piece => if is_over(piece, point) { piece.glass.absorbs().green } else { 0 })
}

pub spec fn blue_over(pieces: [Piece], point: Point) -> Int {
  pieces.sum(piece => if is_over(piece, point) { piece.glass.absorbs().blue } else { 0 })
}

pub spec fn off_by(spot: Spot, pieces: [Piece]) -> Int {
  gap(red_over(pieces, spot.at), spot.wanted.red)
    + gap(green_over(pieces, spot.at), spot.wanted.green)
    + gap(blue_over(pieces, spot.at), spot.wanted.blue)
}

pub spec fn total_off(pieces: [Piece], spots: [Spot]) -> Int {
  spots.sum(spot => off_by(spot, pieces))
}

spec fn gap(a: Int, b: Int) -> Int { max(a, b) - min(a, b) }

pub fn shade_at(pieces: [Piece], point: Point) -> Shade {
  claim result.red == red_over(pieces, point)
  claim result.green == green_over(pieces, point)
  claim result.blue == blue_over(pieces, point)

  // Glass that's elsewhere never tints a point, and no piece undoes what another has absorbed.
  claim if every piece in pieces { not piece.covers(point) } { result == Shade {} }
  claim every piece in pieces {
    if piece.covers(point) {
      result.red >= piece.glass.absorbs().red
        and result.green >= piece.glass.absorbs().green
        and result.blue >= piece.glass.absorbs().blue
    }
  }

  Shade {
    red: pieces.sum(piece => piece.absorbs_at(point).red),
    green: pieces.sum(piece => piece.absorbs_at(point).green),
    blue: pieces.sum(piece => piece.absorbs_at(point).blue),
  }
}

// A marked spot of a sketch, and the shade that it asks for.
pub data Spot { name: Text, at: Point, wanted: Shade }

pub fn Spot.mismatch(self, pieces: [Piece]) -> Int {
  claim result == off_by(self, pieces)

  shade_at(pieces, @at).distance(@wanted)
}

pub fn mismatch(pieces: [Piece], spots: [Spot]) -> Int {
  claim result == total_off(pieces, spots)
  claim result >= 0

  // A spot that's too dark never makes up for one that's too pale.
  claim (result == 0) == every spot in spots { shade_at(pieces, spot.at) == spot.wanted }

  spots.sum(spot => spot.mismatch(pieces))
}

pub proof fn order_never_changes_a_shade(stack: [Piece], restacked: [Piece], point: Point) {
  require is_permutation(stack, restacked)
  claim shade_at(stack, point) == shade_at(restacked, point)
}

pub proof fn order_never_changes_the_mismatch(stack: [Piece], restacked: [Piece], spots: [Spot]) {
  require is_permutation(stack, restacked)
  claim mismatch(stack, spots) == mismatch(restacked, spots)

  // Each spot keeps its shade, and so its share of the total.
  prove every spot in spots { spot.mismatch(stack) == spot.mismatch(restacked) } by {
    order_never_changes_a_shade(stack, restacked, spot.at)
  }
}

pub proof fn same_glass_gives_same_shade(ours: [Piece], theirs: [Piece], point: Point) {
  require is_part_of(ours, theirs, point) and is_part_of(theirs, ours, point)
  claim shade_at(ours, point) == shade_at(theirs, point)

  // Neither is darker than the other.
  less_glass_is_paler(ours, theirs, point)
  less_glass_is_paler(theirs, ours, point)
}

// Each piece of `fewer` that covers the point is there in `more` too.
pub spec fn is_part_of(fewer: [Piece], more: [Piece], point: Point) -> Bool {
  fewer.size == more.size and every i in 0..fewer.size {
    fewer[i].glass == more[i].glass and if is_over(fewer[i], point) { is_over(more[i], point) }
  }
}

pub proof fn less_glass_is_paler(fewer: [Piece], more: [Piece], point: Point) {
  require is_part_of(fewer, more, point)
  claim red_over(fewer, point) <= red_over(more, point)
  claim green_over(fewer, point) <= green_over(more, point)
  claim blue_over(fewer, point) <= blue_over(more, point)

  if fewer.size > 0 { less_glass_is_paler(fewer[1..], more[1..], point) }
}

pub proof fn less_glass_is_further_off(fewer: [Piece], more: [Piece], right: [Piece], spot: Spot) {
  require is_part_of(fewer, more, spot.at) and is_part_of(more, right, spot.at)
  require off_by(spot, right) == 0
  claim off_by(spot, fewer) >= off_by(spot, more)

  less_glass_is_paler(fewer, more, spot.at)
  less_glass_is_paler(more, right, spot.at)
}
