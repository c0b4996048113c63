// A pebble has to count just where it's drawn. The rules turn a point back, in whole numbers, and
// count crossings. The drawing turns the outline forward, in floats, and fills what it winds round.
import test_tabs { css, wait }
import ./rules/geometry { Point, Turn, turns_in_circle }
import ./rules/light { Piece, Pose }
import ./stage { edge_of }
import ./studio/sketchbook { drawn_count, page_of_tide, sketch_on, tide_count }
import ./testing/outlines { is_filled, is_on_edge }
import ./testing/player { open_game, pixels }
import ./testing/saves { save_elsewhere }
import ./vector { Vector }

// A point this far to either side of each stretch of the edge.
fn beside(edge: [Vector], distance: F64, every_nth: Int = 1) -> List<Point> {
  var points = List<Point>()
  for i in 0..edge.size by every_nth {
    side = edge[(i + 1) % edge.size] - edge[i]
    out = Vector { x: side.y, y: -side.x } * (distance / side.length())
    middle = edge[i] + side * 0.5
    points.extend([(middle + out).rounded(), (middle - out).rounded()])
  }

  points
}

fn off_center(turn: Turn) -> Pose { Pose { place: Point { x: -31, y: 17 }, turn } }

fn expect_counted_where_drawn(piece: Piece) {
  edge = edge_of(piece)
  points = beside(edge, 1.0) + beside(edge, 25.0, every_nth: 7) + beside(edge, 300.0, every_nth: 7)
  covered = points.count(point => piece.covers(point))
  expect points.size / 3 < covered < points.size * 2 / 3
  for point in points {
    expect piece.covers(point) == is_filled(edge, Vector.at(point))
      or is_on_edge(edge, Vector.at(point))
  }
}

test "every hand-drawn pebble counts just inside its outline, at every turn" {
  set_time_limit(120s)
  for piece in sketch_on(each(0..drawn_count)).pieces {
    for turn in 0..turns_in_circle {
      expect_counted_where_drawn(Piece { ..piece, pose: off_center(turn) })
    }
  }
}

test "every pebble of every tide counts just inside its outline, at one turn each" {
  set_time_limit(120s)
  tide = each(1..=tide_count)
  for index, piece in sketch_on(page_of_tide(tide)).pieces {
    expect_counted_where_drawn(Piece {
      ..piece,
      pose: off_center((tide + index) % turns_in_circle),
    })
  }
}

test "at every turn, the canvas is tinted just where the pebble counts" with test_tabs {
  set_time_limit(180s)
  tab = open_game()
  tab.set_reduced_motion(true)
  sketch = sketch_on(0)
  index =
    sketch.pieces.find_where(it => it.glass.name() == "thick brown shard") else panic("no hull")
  for turn in 0..turns_in_circle {
    piece = Piece { ..sketch.pieces[index], pose: off_center(turn) }
    save_elsewhere(tab, 0, List.filled_by(sketch.pieces.size, i => if i == index {
      piece.pose
    } else {
      Pose {}
    }))

    wait(500ms)

    // These are clear of the spots' markers, and of the ring that the advice puts round the edge.
    points = beside(edge_of(piece), 6.0, every_nth: 5)
      .filter(point => not sketch.spots.any(spot => point.is_within(42, of: spot.at)))
    expect points.count(point => piece.covers(point)) >= 4
      and points.count(point => not piece.covers(point)) >= 4

    // Nothing in the window has as little blue as thick brown glass does.
    for i, pixel in pixels(tab, points.map(point => Vector.at(point))) {
      expect (tab.color_at(css("#window"), pixel.x, pixel.y).b < 150) == piece.covers(points[i])
    }
  }
}
