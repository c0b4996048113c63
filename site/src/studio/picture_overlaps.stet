// Finds where a player's picture has room for a spot. Its glass may leave only a sliver, so this
// looks much more closely than design_spots.stet does. It's all in whole numbers, so that a
// friend's browser finds just the same.
import ../rules/geometry { Point, fine }
import ../rules/light { Piece }
import ../rules/sketch { hoop_radius, is_in_hoop }

// The points that are tried make a square grid over the hoop, and are this far apart.
const pitch = 2
const cells_each_way = hoop_radius / pitch
const row_size = 2 * cells_each_way + 1

// An edge is measured at points that are no more than `edge_step` apart. A spot has to be 10 from
// it, and the rest of `margin` allows for those gaps and for the rounding of the sines.
const edge_step = 3 * fine
const margin = 10 * fine + fine / 3

// The points with room for a spot that are under just the pieces at these indexes.
pub data Overlap { layers: List<Int>, points: List<Point> }

// A piece by itself counts as an overlap too.
pub fn roomy_overlaps(pieces: [Piece]) -> List<Overlap> {
  is_crowded = near_edges(pieces)
  var overlaps = List<Overlap>()

  // Which overlap each point of the latest row is in. No edge comes between two neighbors that both
  // have room, so most points needn't be tested against the glass.
  var found: List<Int?> = List.filled(row_size, none)
  for row in 0..row_size {
    var left: Int? = none
    for column in 0..row_size {
      at = Point { x: coordinate(column), y: coordinate(row) }
      if is_crowded[row * row_size + column] or not is_in_hoop(at) {
        left = none
      } else {
        index = left else found[column] else overlap_at(at, pieces, edit overlaps)
        overlaps[index].points.push(at)
        left = index
      }

      found[column] = left
    }
  }

  overlaps.retain(overlap => not overlap.layers.is_empty())
  overlaps
}

fn coordinate(cell: Int) -> Int { (cell - cells_each_way) * pitch }

// Returns the index of the overlap that this point is in, and adds that if it's new.
fn overlap_at(at: Point, pieces: [Piece], edit overlaps: List<Overlap>) -> Int {
  layers = List.filled_by(pieces.size, index => index).filter(index => pieces[index].covers(at))
  if overlaps.find_where(overlap => overlap.layers == layers) is some(index) { return index }
  overlaps.push(Overlap { layers, points: [] })
  overlaps.size - 1
}

// Whether each point of the grid, row by row, is within the margin of a hung piece's edge.
fn near_edges(pieces: [Piece]) -> List<Bool> {
  var is_near = List.filled(row_size * row_size, false)
  for point in pieces.flat_map(along_edge) {
    (top, bottom) = cells_within(margin, of: point.y)
    for row in top..bottom {
      rise = coordinate(row) * fine - point.y
      (left, right) = cells_within((margin * margin - rise * rise).isqrt(), of: point.x)
      for column in left..right { is_near[row * row_size + column] = true }
    }
  }

  is_near
}

// The range of rows or columns that are this near, in fine units. Glass can reach past the grid.
fn cells_within(distance: Int, of: Int) -> (Int, Int) {
  first = (of - distance).ceil_div(pitch * fine) + cells_each_way
  last = (of + distance).floor_div(pitch * fine) + cells_each_way
  (max(first, 0), min(last + 1, row_size))
}

fn along_edge(piece: Piece) -> List<Point> {
  place = piece.pose.place else return []
  corners = piece.glass.outline.placed(place, piece.pose.turn)
  var points = List<Point>()
  for i, from in corners {
    side = corners[(i + 1) % corners.size].minus(from)
    steps = side.length_squared().isqrt() / edge_step + 1
    for step in 0..steps {
      points.push(from.plus(Point { x: side.x * step / steps, y: side.y * step / steps }))
    }
  }

  points
}
