// Chooses the spots of our sketches: those that were drawn by hand, and the tides.
import ../rules/geometry { Point, fine }
import ../rules/light { Piece }
import ../rules/sketch { hoop_radius }
import ./sites { Site, spacing }

// A spot is about this far from every edge, at least, so that matching it takes no steady hand.
const margin = 13
const cells_each_way = hoop_radius / margin

// Returns at most `count` sites, from the top of the sketch down.
pub fn sites_for_design(pieces: [Piece], count: Int) -> List<Site> {
  var open = roomy_sites(pieces), chosen = List<Site>()
  while chosen.size < count {
    best = copy open.max_by(site => merit(site, chosen)) else break
    open.retain(site => not site.at.is_within(spacing, of: best.at))
    chosen.push(best)
  }

  chosen.sorted_by(site => (site.at.y, site.at.x))
}

// First every piece gets a spot, then each new overlap does, and otherwise the spots spread out.
fn merit(site: Site, chosen: [Site]) -> (Bool, Bool, Int) {
  has_new_piece = site.layers.any(index => not chosen.any(other => other.layers.has(index)))
  is_new_overlap = not chosen.any(other => other.layers == site.layers)
  room = chosen.map(other => other.at.minus(site.at).length_squared()).min() else 0
  (has_new_piece, is_new_overlap, room)
}

// The points of a grid that are under glass, and under the same glass as their eight neighbors.
fn roomy_sites(pieces: [Piece]) -> List<Site> {
  layers = layers_at(grid(cells_each_way), pieces)
  neighbors = grid(1)
  var sites = List<Site>()
  for at, here in layers {
    if not here.is_empty() and neighbors.all(step => layers.get(at.plus(step)) == here) {
      sites.push(Site { at, layers: here })
    }
  }

  sites
}

fn grid(each_way: Int) -> List<Point> {
  var points = List<Point>()
  for row in -each_way..=each_way {
    for column in -each_way..=each_way {
      points.push(Point { x: column * margin, y: row * margin })
    }
  }

  points
}

fn layers_at(points: [Point], pieces: [Piece]) -> Map<Point, List<Int>> {
  var layers = Map.of(points, point => (point, List<Int>()))
  for index, piece in pieces {
    place = piece.pose.place else continue

    // Most points are out of a piece's reach, which is much quicker to test than its outline.
    reach_squared = piece.glass.outline.tip().length_squared().ceil_div(fine * fine)
    for point in points {
      if point.minus(place).length_squared() <= reach_squared and piece.covers(point) {
        layers.get_or_insert(point, []).push(index)
      }
    }
  }

  layers
}
