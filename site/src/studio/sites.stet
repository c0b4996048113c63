// What the two searches for spots share. design_spots.stet searches our own designs, and
// picture_spots.stet a player's picture. A save or a link holds no spots, so each search has to go
// on finding just the same ones. That's why they aren't merged.
import ../rules/geometry { Point }
import ../rules/light { Piece }

// Spots are at least this far apart, which leaves room for their numbers.
pub const spacing = 50

// A point, and the indexes of the pieces that cover it.
pub data Site { at: Point, layers: List<Int> }

// The index of the smallest piece that covers it.
pub fn Site.smallest(self, pieces: [Piece]) -> Int {
  @layers.min_by(index => pieces[index].glass.outline.area()) else panic("a site is under glass")
}
