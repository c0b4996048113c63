// Where things are in the room. Its origin is the middle of the hoop.
import ./rules/geometry { Outline, fine, radians }
import ./rules/light { Piece }
import ./vector { Vector }

pub const sill_top = 300.0
pub const table_top = 338.0

// This much of the room always shows, and a canvas of another shape shows more.
pub const least_width = 620.0
pub const top = -330.0
pub const bottom = 590.0

// `scale` is the screen's pixels for each unit of the room, and `origin` is in those pixels.
pub data Stage { scale: F64, origin: Vector }

pub fn Stage.new(width: F64, height: F64) -> Stage {
  scale = min(width / least_width, height / (bottom - top))
  Stage { scale, origin: Vector { x: width / 2.0, y: (height - scale * (top + bottom)) / 2.0 } }
}

pub fn Stage.in_room(self, pixel: Vector) -> Vector { (pixel - @origin) / @scale }
pub fn Stage.on_screen(self, point: Vector) -> Vector { point * @scale + @origin }

fn Stage.width(self) -> F64 { 2.0 * @origin.x / @scale }

// Where the light through a point of the hoop lands on the table. The top lands furthest from the
// window, so the picture is upside down, and it spreads as it comes nearer.
pub fn Stage.thrown(self, point: Vector, sway: F64) -> Vector {
  depth = 0.5 - point.y / 560.0
  spread = min(1.2, @width() / 780.0) * (1.0 + 0.55 * depth)
  Vector {
    x: (point.x + 2.0 * sway) * spread + 90.0 * (depth - 0.55),
    y: table_top + 8.0 + 236.0 * depth * (0.85 + 0.15 * depth),
  }
}

// The place where one loose piece lies.
pub data Slot { middle: Vector, width: F64 }

const slot_height = 116.0

// While the sun is out, the pieces that are left over lie on the sill, to leave the table to the
// light.
pub fn Stage.slot_for(self, pieces: [Piece], index: Int, is_sunny: Bool) -> Slot {
  if not is_sunny { return @slot(index, pieces.size) }
  rank = pieces[..index].count(piece => not piece.is_hung())
  side = if rank % 2 == 0 { 1.0 } else { -1.0 }

  // A player's sketch can leave a dozen over, and those lie closer so that the two sides don't
  // meet.
  each_side = pieces.count(piece => not piece.is_hung()).ceil_div(2)
  gap = min(80.0, 260.0 / (F64(max(each_side, 1)) - 0.5))
  Slot { middle: Vector { x: side * (260.0 - gap * F64(rank / 2)), y: sill_top }, width: gap - 4.0 }
}

// The table's slots are in two rows, which spread out as far as the screen allows.
pub fn Stage.slot(self, index: Int, count: Int) -> Slot {
  in_back_row = count.ceil_div(2)
  (row, column) = (index / in_back_row, index % in_back_row)
  in_row = if row == 0 { in_back_row } else { count - in_back_row }
  width = min(230.0, (@width() - 24.0) / F64(in_back_row))
  x = width * (F64(column) - F64(in_row - 1) / 2.0)
  Slot { middle: Vector { x, y: table_top + 8.0 + slot_height * (F64(row) + 0.5) }, width }
}

pub fn Slot.has(self, point: Vector) -> Bool {
  gap = point - @middle
  gap.x.abs() <= @width / 2.0 and gap.y.abs() <= slot_height / 2.0
}

// How much a piece is shrunk to lie in this slot.
pub fn Slot.scale_for(self, outline: Outline) -> F64 {
  min(0.55, min(0.48 * @width, 78.0) / tip_of(outline).length())
}

pub fn tip_of(outline: Outline) -> Vector { Vector.at(outline.tip()) / F64(fine) }

// A piece's outline where it hangs, which is empty if it's on the table.
pub fn edge_of(piece: Piece) -> List<Vector> {
  place = piece.pose.place else return []
  piece.glass.outline.points.map(point => {
    Vector.at(place) + (Vector.at(point) / F64(fine)).rotated(radians(piece.pose.turn))
  })
}
