// Shorthand for the canvas calls that every painting uses.
import browser
import math { tau }
import ../rules/geometry { Outline, fine }
import ../vector { Vector }

pub type Pen = CanvasRenderingContext2D

pub const ink = "#26383d"

pub fn pen_of(canvas: HTMLCanvasElement) -> Pen {
  canvas.get_context("2d") else panic("this browser has no 2D canvas")
}

// Whatever `paint` changes about the pen is put back afterward.
pub fn apart(pen: Pen, paint: fn()) {
  pen.save()
  paint()
  pen.restore()
}

pub fn trace_outline(pen: Pen, outline: Outline) {
  pen.begin_path()
  for point in outline.points {
    pen.line_to(F64(point.x) / F64(fine), F64(point.y) / F64(fine))
  }

  pen.close_path()
}

pub fn trace_polygon(pen: Pen, points: [Vector]) {
  pen.begin_path()
  for point in points { pen.line_to(point.x, point.y) }
  pen.close_path()
}

pub fn trace_circle(pen: Pen, middle: Vector, radius: F64) {
  pen.begin_path()
  pen.arc(middle.x, middle.y, radius, 0, tau)
}

pub fn fill(pen: Pen, color: Str) {
  pen.fill_style = color
  pen.fill()
}

pub fn stroke(pen: Pen, color: Str, width: F64) {
  pen.stroke_style = color
  pen.line_width = width
  pen.line_cap = :round
  pen.line_join = :round
  pen.stroke()
}

pub fn paint_number(pen: Pen, number: Int, at: Vector, radius: F64) {
  trace_circle(pen, at, radius)
  fill(pen, ink)
  pen.fill_style = "white"
  pen.font = "600 {radius * 1.25}px system-ui, sans-serif"
  pen.text_align = :center
  pen.fill_text("{number}", at.x, at.y + radius * 0.44, max_width: radius * 1.5)
}

// Fills the path with colors that are evenly spaced along a line.
pub fn fill_blend(pen: Pen, from: Vector, to: Vector, colors: [Str]) {
  blend = pen.create_linear_gradient(from.x, from.y, to.x, to.y)
  for i, color in colors { blend.add_color_stop(F64(i) / F64(colors.size - 1), color) }
  pen.fill_style = blend
  pen.fill()
}

// This is further from the hoop than any screen shows.
pub const far = 4000.0

// Fills the room's whole width between two heights.
pub fn fill_band(pen: Pen, top: F64, bottom: F64, colors: [Str]) {
  pen.begin_path()
  pen.rect(-far, top, 2.0 * far, bottom - top)
  fill_blend(pen, Vector { y: top }, Vector { y: bottom }, colors)
}

// A canvas that isn't on the page, for a picture that's painted once and copied often.
pub fn spare_canvas(width: Int, height: Int) -> HTMLCanvasElement {
  canvas = document.create_element("canvas")
  canvas.width = width
  canvas.height = height
  canvas
}
