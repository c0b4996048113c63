// The knob that turns a hung piece, and all its measures. The canvas draws a Knob, and a press is
// tested against the same one.
import ./rules/geometry { radians }
import ./rules/light { Piece }
import ./stage { Stage, least_width, sill_top, tip_of, top }
import ./vector { Vector }

// These three are in the screen's pixels, so that a finger has as much to press however small the
// room is drawn. The first is the knob as it's drawn, with its white rim.
const radius_pixels = 15.3

// A press this far from the knob's middle has only just missed it.
const near_miss_pixels = 21.0

// This much shows between the knob and the canvas's edge.
const canvas_margin_pixels = 1.0

// These two are in the room's units. The knob's middle is this far beyond its piece's tip, or by
// its own radius if that's more.
const gap_beyond_tip = 30.0

// Its middle keeps this far inside the part of the room that always shows.
const room_margin = 18.0

// Its middle keeps this many radii from the piece's, which leaves some glass there to drag.
const least_radii_from_piece = 1.5

// It's all in the room's units.
pub data Knob { middle: Vector, radius: F64, near_miss_radius: F64 }

// It's just beyond the piece's tip, unless that's off the screen. If keeping it on the screen would
// crowd the piece's middle, it goes to the side that faces the hoop's. A loose piece has none.
pub fn Knob.of(piece: Piece, stage: Stage) -> Knob? {
  pivot = Vector.at(try piece.pose.place)
  radius = radius_pixels / stage.scale
  tip = tip_of(piece.glass.outline)
  arm = tip.length() + max(gap_beyond_tip, radius)
  at_tip = kept_in_view(pivot + Vector.polar(arm, tip.angle() + radians(piece.pose.turn)), stage)
  middle = if (at_tip - pivot).length() >= least_radii_from_piece * radius {
    at_tip
  } else {
    kept_in_view(pivot - Vector.polar(arm, pivot.angle()), stage)
  }

  Knob { middle, radius, near_miss_radius: near_miss_pixels / stage.scale }
}

// The nearest place at which the whole knob shows, and is off the table.
fn kept_in_view(middle: Vector, stage: Stage) -> Vector {
  inset = radius_pixels + canvas_margin_pixels
  corner = stage.in_room(Vector { x: inset, y: inset })
  side = min(least_width / 2.0 - room_margin, corner.x.abs())
  highest = max(top + room_margin, corner.y)
  Vector { x: middle.x.clamp(-side, side), y: min(max(middle.y, highest), sill_top) }
}

// A press on the drawn knob takes hold of it. So does a near miss, unless that's on its piece's
// glass.
pub fn Knob.is_pressed(self, at: Vector, piece: Piece) -> Bool {
  reach = if piece.covers(at.rounded()) { @radius } else { @near_miss_radius }
  (@middle - at).length() <= reach
}
