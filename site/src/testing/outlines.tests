// Measures a point against an outline as it's drawn: in floats, and by how the outline winds round
// it. The rules do it another way, so keep the two apart.
import ../vector { Vector }

// The rules' sines are rounded, which can move the edge of the largest pebble by about this much.
const rounding = 0.2

fn cross(a: Vector, b: Vector) -> F64 { a.x * b.y - a.y * b.x }
fn dot(a: Vector, b: Vector) -> F64 { a.x * b.x + a.y * b.y }

pub fn is_filled(edge: [Vector], point: Vector) -> Bool {
  var windings = 0
  for i, corner in edge {
    (from, to) = (corner - point, edge[(i + 1) % edge.size] - point)
    if from.x <= 0.0 < to.x and cross(from, to) > 0.0 { windings += 1 }
    if to.x <= 0.0 < from.x and cross(from, to) < 0.0 { windings -= 1 }
  }

  windings != 0
}

pub fn is_on_edge(edge: [Vector], point: Vector, within: F64 = rounding) -> Bool {
  for i, from in edge {
    side = edge[(i + 1) % edge.size] - from
    share = (dot(point - from, side) / dot(side, side)).clamp(0.0, 1.0)
    if (from + side * share - point).length() <= within { return true }
  }

  false
}
