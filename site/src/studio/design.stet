// Turns a rough drawing into a handful of glass, and the sketch that's painted from it.
import math { tau }
import random { Rng }
import ../rules/glass { Glass, Thickness, Tint }
import ../rules/light { Piece, Pose }
import ../rules/sketch { Mark, Sketch }
import ../vector { Vector }
import ./design_spots { sites_for_design }
import ./sites { Site }
import ./tumbler { tumbled }

// One piece of a design. Its `subject` is what it stands for, and its corners go clockwise.
pub data Part { subject: Text, thickness: Thickness, tint: Tint, form: Text, corners: List<Vector> }

// `corners` is written as an SVG polygon's points are, such as "0,0 90,10 40,60".
pub fn Part.new(subject: Str, thickness: Thickness, tint: Tint, form: Str, corners: Str) -> Part {
  Part { subject, thickness, tint, form, corners: corners.split(' ').list().map(read_corner) }
}

fn read_corner(text: Str) -> Vector {
  [x, y] = text.split(',').list().filter_map(number => number.to_float())
    else panic("a corner is two numbers")
  Vector { x, y }
}

// The corners of a lumpy oval.
pub fn oval(x: Int, y: Int, width: Int, height: Int) -> Text {
  lumps = [1.1, 1.02, 1.12, 1.04, 1.09, 1.0, 1.08]
  var corners = List<Text>()
  for i, lump in lumps {
    spoke = Vector.polar(lump / 2.0, tau * F64(i) / F64(lumps.size))
    corner = Vector { x: spoke.x * F64(width), y: spoke.y * F64(height) }.rounded()
    corners.push("{x + corner.x},{y + corner.y}")
  }

  corners.join(" ")
}

pub fn Part.mirrored(self) -> Part {
  Part { ..self, corners: @corners.reversed().map(corner => Vector { x: -corner.x, y: corner.y }) }
}

// One of our sketches, as it's drawn. What a player hangs and paints is a Picture.
pub data Design { title: Text, parts: List<Part>, spot_count: Int, spare_count: Size }

// Real glass, set out for the painter.
pub data StillLife { title: Text, pieces: List<Piece>, marks: List<Mark> }

pub fn StillLife.painted(self) -> Sketch { Sketch(@title, @pieces, @marks) }

// The seed decides how the glass is worn, which pieces get a spare, and their order on the table.
pub fn Design.set_out(self, seed: Int) -> StillLife {
  var rng = random.new(seed)
  var pieces = @parts.map(part => part.hung(edit rng))
  marks = sites_for_design(pieces, @spot_count).map(site => @mark_for(site, pieces))
  for part in rng.sample(@parts, @spare_count) {
    pieces.push(Piece { glass: part.lookalike().hung(edit rng).glass, pose: Pose {} })
  }

  rng.shuffle(edit pieces)
  StillLife { title: @title, pieces, marks }
}

fn Part.hung(self, edit rng: Rng) -> Piece {
  total = Vector { x: math.sum_of(@corners, it => it.x), y: math.sum_of(@corners, it => it.y) }
  place = (total / F64(@corners.size)).rounded()
  outline = tumbled(@corners.map(corner => corner - Vector.at(place)), edit rng)
  Piece {
    glass: Glass { tint: @tint, thickness: @thickness, form: @form, outline },
    pose: Pose { place },
  }
}

// A spare piece resembles one in the design, so that it's tempting.
fn Part.lookalike(self) -> Part { Part { ..@mirrored(), tint: mistaken_for(@tint) } }

table mistaken_for(tint: Tint) -> Tint {
  :green   => :blue
  :blue    => :green
  :brown   => :green
  :frosted => :blue
}

// A spot is named for the smallest thing that it's on, such as the hull and not the sea behind it.
fn Design.mark_for(self, site: Site, pieces: [Piece]) -> Mark {
  Mark { name: @parts[site.smallest(pieces)].subject, at: site.at }
}
