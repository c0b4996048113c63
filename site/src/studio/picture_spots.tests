// Holds a picture's spots to README.md's rules, measured in floats against the edges as they're
// drawn.
import random
import ../rules/light { Pose }
import ../stage { edge_of }
import ../testing/hangings { scattered }
import ../testing/outlines { is_filled, is_on_edge }
import ../testing/samples { square }
import ../vector { Vector }
import ./sketchbook { drawn_count, sketch_on }

type Edges = List<List<Vector>>

fn layers_over(edges: Edges, point: Point) -> List<Int> {
  List.filled_by(edges.size, i => i).filter(i => is_filled(edges[i], Vector.at(point)))
}

fn is_clear(edges: Edges, point: Point, distance: F64) -> Bool {
  Vector.at(point).length() <= 270.0
    and not edges.any(edge => is_on_edge(edge, Vector.at(point), within: distance))
}

fn gap(one: Point, other: Point) -> F64 { (Vector.at(one) - Vector.at(other)).length() }

// Points that have room to spare, on a grid that isn't the page's.
fn plainly_roomy(edges: Edges) -> List<Site> {
  var sites = List<Site>()
  for y in -265..=265 by 7 {
    for x in -265..=265 by 7 {
      at = Point { x, y }
      layers = layers_over(edges, at)
      if not layers.is_empty() and at.is_within(268) and is_clear(edges, at, 12.0) {
        sites.push(Site { at, layers })
      }
    }
  }

  sites
}

fn expect_well_marked(pieces: [Piece], marks: [Mark]) {
  edges = pieces.map(edge_of)
  layers = marks.map(mark => layers_over(edges, mark.at))
  expect marks.size <= 15 and Set.of(layers).size == marks.size
  for i, mark in marks {
    expect is_clear(edges, mark.at, 10.0)
    expect marks[..i].all(other => gap(mark.at, other.at) >= 50.0)
    glass = layers[i].map(index => pieces[index].glass).sorted_by(it => it.outline.area())
    expect mark.name.lower_ascii() == glass[0].form and mark.name[0] is 'A'..='Z'
  }

  for index, piece in pieces { expect layers.any(it => it.has(index)) == piece.is_hung() }

  // An overlap goes without only if the other spots leave it no room.
  if marks.size == 15 { return }
  for site in plainly_roomy(edges) {
    expect layers.has(site.layers) or marks.any(mark => gap(mark.at, site.at) < 52.0)
  }
}

test "each drawn sketch, as its painter hung it, has room for its spots" {
  pieces = sketch_on(each(0..drawn_count)).pieces
  expect_well_marked(pieces, marks_for_picture(pieces))
}

test "so has every tide" {
  set_time_limit(120s)
  expect marks_for_picture(sketch_on(each(drawn_count..371)).pieces).size >= 3
}

test "scattered glass is marked by the rules, and is refused only for a piece with little room" {
  set_time_limit(180s)
  var rng = random.new(1), refused = 0
  for round in 0..60 {
    page = if round % 2 == 0 { rng.below(drawn_count) } else { rng.below(371) }
    pieces = scattered(page, [120, 250, 250][round % 3], 0.3 + 0.7 * rng.float(), edit rng)
    marks = marks_for_picture(pieces) catch NoRoom { index } {
      refused += 1
      roomy = plainly_roomy(pieces.map(edge_of)).filter(site => site.layers.has(index))
      expect pieces[index].is_hung()
      expect roomy.all(one => roomy.all(other => gap(one.at, other.at) < 100.0))
      continue
    }

    expect_well_marked(pieces, marks)
  }

  expect 0 < refused < 20
}

// A square that's 30 wide, whose only room is within 5 of its middle.
fn chip(x: Int, y: Int = 0) -> Piece {
  var piece = square(:blue, x)
  piece.glass.outline = samples.outline_of([(-15, -15), (15, -15), (15, 15), (-15, 15)])
  Piece { ..piece, pose: Pose { place: Point { x, y } } }
}

test "a spot moves aside to leave room for another piece's" {
  pieces = [chip(0), chip(44)]
  expect_well_marked(pieces, marks_for_picture(pieces))
}

test "of pieces that crowd each other, the first that's left without a spot is named" {
  expect marks_for_picture([chip(0, y: 100), chip(0), chip(36), chip(36, y: 100)]) fails NoRoom {
    index: 2,
  }
}

test "the first piece that has no room at all is named" {
  expect marks_for_picture([square(:green, 150), chip(0), chip(15), chip(-15)]) fails NoRoom {
    index: 1,
  }
}

test "a spot is inside the hoop, though there's more room outside it" {
  pieces = [square(:green, 300)]
  expect_well_marked(pieces, marks_for_picture(pieces))
  expect marks_for_picture([square(:green, 312)]) fails NoRoom { index: 0 }
}
