// Short ways to draw. Whatever the bottle can hit is outlined in ink, and the background isn't.
import browser
import math { tau }
import ../rules/geometry { Point, Rect }

pub type Pen = CanvasRenderingContext2D

pub const ink = "#2c2a3d"
pub const paper = "#fffaf0"
pub const coral = "#f08a76"
pub const steel = "#d5dde3"

const ink_width = 3.5

pub fn pen_of(canvas: HTMLCanvasElement) -> Pen {
  canvas.get_context("2d") else panic("a canvas has a 2D context")
}

// Shapes are written as SVG path data.
pub fn fill(pen: Pen, shape: Str, color: Str) {
  pen.fill_style = color
  pen.fill(Path2D(shape))
}

pub fn line(pen: Pen, shape: Str, color: Str, width: F64) {
  pen.stroke_style = color
  pen.line_width = width
  pen.line_cap = :round
  pen.line_join = :round
  pen.stroke(Path2D(shape))
}

pub fn outline(pen: Pen, shape: Str) { line(pen, shape, ink, ink_width) }

pub fn inked(pen: Pen, shape: Str, color: Str) {
  fill(pen, shape, color)
  outline(pen, shape)
}

pub fn box(x: F64, y: F64, width: F64, height: F64, radius: F64 = 0.0) -> Text {
  corner = "a{radius} {radius} 0 0 1"
  (across, down) = (width - 2.0 * radius, height - 2.0 * radius)
  "M{x + radius} {y}h{across}{corner} {radius} {radius}v{down}{corner} {-radius} {radius}"
    + "h{-across}{corner} {-radius} {-radius}v{-down}{corner} {radius} {-radius}z"
}

pub fn box_of(bounds: Rect, radius: F64 = 0.0) -> Text {
  box(bounds.left, bounds.top, bounds.width(), bounds.height(), radius: radius)
}

pub fn oval(x: F64, y: F64, across: F64, down: F64) -> Text {
  half = "a{across} {down} 0 1 1"
  "M{x - across} {y}{half} {2.0 * across} 0{half} {-2.0 * across} 0z"
}

pub fn circle(x: F64, y: F64, radius: F64) -> Text { oval(x, y, radius, radius) }

// This is quicker than filling a circle's path, for things that come in hundreds.
pub fn dot(pen: Pen, middle: Point, radius: F64, color: Str) {
  pen.fill_style = color
  pen.begin_path()
  pen.arc(middle.x, middle.y, radius, 0, tau)
  pen.fill()
}

pub fn label(pen: Pen, text: Str, x: F64, y: F64, size: Int, color: Str) {
  pen.font = "bold {size}px ui-rounded, 'Trebuchet MS', 'DejaVu Sans', sans-serif"
  pen.text_align = :center
  pen.text_baseline = :middle
  pen.fill_style = color
  pen.fill_text(text, x, y)
}

// Draws with the origin at `place`, and then puts the pen back as it was.
pub fn at(pen: Pen, place: Point, draw: fn()) {
  pen.save()
  pen.translate(place.x, place.y)
  draw()
  pen.restore()
}

// A number from 0 to 1 that looks random, and is always the same for the same `n`.
pub fn scatter(n: Int) -> F64 { ((F64(n) * 12.9898).sin() * 43758.5453).floor_mod(1.0) }
