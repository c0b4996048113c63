// Geometry in whole numbers, so that every browser agrees on what a piece of glass covers.
import json { Json }
import math { tau }

// The origin is the middle of the hoop, and y points down.
pub data Point { x: Int = 0, y: Int = 0 }
pub Point is Json

pub fn Point.plus(self, other: Point) -> Point { Point { x: @x + other.x, y: @y + other.y } }
pub fn Point.minus(self, other: Point) -> Point { Point { x: @x - other.x, y: @y - other.y } }
pub fn Point.length_squared(self) -> Int { @x * @x + @y * @y }

pub fn Point.is_within(self, distance: Int, of: Point = Point {}) -> Bool {
  @minus(of).length_squared() <= distance * distance
}

pub const turns_in_circle = 24

// A clockwise angle, in steps of 15 degrees.
pub type Turn = Int where 0 <= it < turns_in_circle

pub fn turned(turn: Turn, steps: Int) -> Turn { (turn + steps).floor_mod(turns_in_circle) }
pub fn radians(steps: Int) -> F64 { F64(steps) * tau / F64(turns_in_circle) }

// An outline is measured in fine units, of which this many make one unit of the hoop.
pub const fine = 1024

const sines = List.filled_by(turns_in_circle, turn => to_fine(radians(turn).sin()))

pub fn to_fine(length: F64) -> Int { (length * F64(fine)).round().to_int_clamped() }

// A closed shape around its own middle.
pub data Outline { points: List<Point> }

// Whether the outline, once it's turned, encloses the point that's `offset` from its middle.
pub fn Outline.encloses(self, offset: Point, turn: Turn) -> Bool {
  sine = sines[turn]
  cosine = sines[turned(turn, turns_in_circle / 4)]
  unturned = Point {
    x: offset.x * cosine + offset.y * sine,
    y: offset.y * cosine - offset.x * sine,
  }

  var is_inside = false
  for i, from in @points {
    if passes_right_of(unturned, from, @point_after(i)) { is_inside = not is_inside }
  }

  is_inside
}

// The outline's points once it's turned, and its middle is at `place`. They're in fine units.
pub fn Outline.placed(self, place: Point, turn: Turn) -> List<Point> {
  sine = sines[turn]
  cosine = sines[turned(turn, turns_in_circle / 4)]
  @points.map(point => Point {
    x: place.x * fine + (point.x * cosine - point.y * sine) / fine,
    y: place.y * fine + (point.y * cosine + point.x * sine) / fine,
  })
}

// The area in square units of the hoop, rounded down.
pub fn Outline.area(self) -> Int {
  var doubled = 0
  for i, from in @points {
    to = @point_after(i)
    doubled += from.x * to.y - to.x * from.y
  }

  doubled.abs() / (2 * fine * fine)
}

// The point that's furthest from the middle.
pub fn Outline.tip(self) -> Point {
  @points.max_by(point => point.length_squared()) else panic("an outline has points")
}

fn Outline.point_after(self, index: Int) -> Point { @points[(index + 1) % @points.size] }

// Whether a ray that goes right from `point` crosses the edge between `from` and `to`.
fn passes_right_of(point: Point, from: Point, to: Point) -> Bool {
  if (from.y > point.y) == (to.y > point.y) { return false }
  side = (to.x - from.x) * (point.y - from.y) - (to.y - from.y) * (point.x - from.x)
  if to.y > from.y { side > 0 } else { side < 0 }
}
