// What a stack of glass does to the light, and how far that is from what a sketch asks for.
import json { Json }
import ./geometry { Point, Turn }
import ./glass { Glass, Shade }

// A piece with no `place` is lying on the table, where no light passes through it.
pub data Pose { place: Point? = none, turn: Turn = 0 }
pub Pose is Json

pub data Piece { glass: Glass, pose: Pose }

pub fn Piece.is_hung(self) -> Bool { @pose.place is not none }

pub fn Piece.covers(self, point: Point) -> Bool {
  claim if result { @is_hung() }

  place = @pose.place else return false
  @glass.outline.encloses(point.minus(place), @pose.turn)
}

pub fn Piece.absorbs_at(self, point: Point) -> Shade {
  if @covers(point) { @glass.absorbs() } else { Shade {} }
}

pub fn shade_at(pieces: [Piece], point: Point) -> Shade {
  Shade {
    red: pieces.sum(piece => piece.absorbs_at(point).red),
    green: pieces.sum(piece => piece.absorbs_at(point).green),
    blue: pieces.sum(piece => piece.absorbs_at(point).blue),
  }
}

// A marked spot of a sketch, and the shade that it asks for.
pub data Spot { name: Text, at: Point, wanted: Shade }

pub fn Spot.mismatch(self, pieces: [Piece]) -> Int { shade_at(pieces, @at).distance(@wanted) }

pub fn mismatch(pieces: [Piece], spots: [Spot]) -> Int {
  claim result >= 0

  // A spot that's too dark never makes up for one that's too pale.
  claim (result == 0) == every spot in spots { shade_at(pieces, spot.at) == spot.wanted }

  spots.sum(spot => spot.mismatch(pieces))
}

pub proof fn order_never_changes_a_shade(stack: [Piece], restacked: [Piece], point: Point) {
  require is_permutation(stack, restacked)
  claim shade_at(stack, point) == shade_at(restacked, point)
}

pub proof fn order_never_changes_the_mismatch(stack: [Piece], restacked: [Piece], spots: [Spot]) {
  require is_permutation(stack, restacked)
  claim mismatch(stack, spots) == mismatch(restacked, spots)

  // Each spot keeps its shade, and so its share of the total.
  prove every spot in spots { spot.mismatch(stack) == spot.mismatch(restacked) } by {
    order_never_changes_a_shade(stack, restacked, spot.at)
  }
}

pub proof fn same_glass_gives_same_shade(ours: [Piece], theirs: [Piece], point: Point) {
  require ours.size == theirs.size
  require every i in 0..ours.size { ours[i].absorbs_at(point) == theirs[i].absorbs_at(point) }
  claim shade_at(ours, point) == shade_at(theirs, point)

  if ours.size > 0 { same_glass_gives_same_shade(ours[1..], theirs[1..], point) }
}
