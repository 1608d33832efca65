// Short words for drawing. The pen is set up so that its units are the simulation's.
import browser
import math { tau }
import ../vector { Vector, vec }

pub type Pen = CanvasRenderingContext2D

// The part of the kitchen that's in the picture.
pub const left = -50.0
pub const top = 56.0
pub const width = 100.0
pub const height = 64.0

// The point that's some fraction of the way across the picture, and down it.
pub fn point_at(across: F64, down: F64) -> Vector {
  vec(left + across * width, top - down * height)
}

// Clears a canvas, and aims its pen at the kitchen.
pub fn begin(pen: Pen) {
  scale = F64(pen.canvas.width) / width
  pen.set_transform(scale, 0, 0, -scale, -left * scale, top * scale)
  pen.clear_rect(left, top - height, width, height)
  pen.line_cap = :round
  pen.line_join = :round
}

// Adds a line through some points to the current path.
pub fn trace_line(pen: Pen, points: [Vector]) {
  for i, point in points {
    if i == 0 { pen.move_to(point.x, point.y) } else { pen.line_to(point.x, point.y) }
  }
}

// Adds a circle to the current path.
pub fn trace_circle(pen: Pen, center: Vector, radius: F64) {
  pen.move_to(center.x + radius, center.y)
  pen.arc(center.x, center.y, radius, 0, tau)
}

// Stops the pen from painting within some outlines that don't overlap, until it's restored.
pub fn keep_out_of(pen: Pen, outlines: [List<Vector>]) {
  if outlines.is_empty() { return }
  pen.begin_path()
  pen.rect(-100, -100, 200, 200)
  for outline in outlines { trace_line(pen, outline) }
  pen.clip(:evenodd)
}

pub fn fill(pen: Pen, color: Str) {
  pen.fill_style = color
  pen.fill()
}

pub fn stroke(pen: Pen, color: Str, thickness: F64) {
  pen.stroke_style = color
  pen.line_width = thickness
  pen.stroke()
}

pub fn line(pen: Pen, points: [Vector], color: Str, thickness: F64) {
  pen.begin_path()
  trace_line(pen, points)
  stroke(pen, color, thickness)
}

pub fn shape(pen: Pen, points: [Vector], color: Str) {
  pen.begin_path()
  trace_line(pen, points)
  fill(pen, color)
}

pub fn disc(pen: Pen, center: Vector, radius: F64, color: Str) {
  pen.begin_path()
  trace_circle(pen, center, radius)
  fill(pen, color)
}

// A rectangle, given by its bottom left corner and its size.
pub fn box(pen: Pen, corner: Vector, size: Vector, color: Str, rounding: F64 = 0.0) {
  pen.begin_path()
  pen.round_rect(corner.x, corner.y, size.x, size.y, rounding)
  fill(pen, color)
}

// Colors that are evenly spaced between two points.
pub fn blend(pen: Pen, from: Vector, to: Vector, colors: [Str]) -> CanvasGradient {
  gradient = pen.create_linear_gradient(from.x, from.y, to.x, to.y)
  for i, color in colors {
    gradient.add_color_stop(F64(i) / F64(colors.size - 1), color)
  }

  gradient
}
