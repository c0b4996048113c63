// Wears a sharp shard down to a pebble, as the sea would.
import random { Rng }
import ../rules/geometry { Outline, Point, to_fine }
import ../vector { Vector }

const most_wear = 24.0

// The corners go clockwise around the shard's middle.
pub fn tumbled(corners: [Vector], edit rng: Rng) -> Outline {
  points = smoothed(smoothed(chipped(corners, edit rng)))
  Outline { points: points.map(point => Point { x: to_fine(point.x), y: to_fine(point.y) }) }
}

// Knocks off each corner, and makes each long side bulge a little.
fn chipped(corners: [Vector], edit rng: Rng) -> List<Vector> {
  // A triangle or a block is worn less, or a small one would lose its shape.
  largest_share = if corners.size <= 4 { 0.1 } else { 0.25 }
  var points = List<Vector>()
  for i, from in corners {
    to = corners[(i + 1) % corners.size]
    side = to - from
    wear = min(largest_share, most_wear / side.length())
    points.push(from.toward(to, wear))
    if side.length() > 4.0 * most_wear {
      bulge = Vector { x: side.y, y: -side.x } * (0.01 + 0.035 * rng.float())
      points.push(from.toward(to, 0.4 + 0.2 * rng.float()) + bulge)
    }

    points.push(to.toward(from, wear))
  }

  points
}

// This is one round of Chaikin's corner cutting.
fn smoothed(points: [Vector]) -> List<Vector> {
  var cut = List<Vector>()
  for i, from in points {
    to = points[(i + 1) % points.size]
    cut.extend([from.toward(to, 0.25), from.toward(to, 0.75)])
  }

  cut
}
