// The colors and the few strokes that every drawing shares.
import browser
import math { tau }
import ./layout { Point }

pub type Pen = CanvasRenderingContext2D

pub const ink = "#2b2622"
pub const cream = "#fffaf0"
pub const shadow = "rgb(96 66 28 / 0.2)"

// Teal always means that the fox is lured, and red that he's heading for the nest.
pub const lure = "#0b7a75"
pub const danger = "#c2372b"

// In this font every letter is as wide as this share of its size, so words need no measuring.
pub const letter_pitch = 0.64

pub fn set_font(pen: Pen, size: F64) {
  pen.font = "700 {size}px ui-monospace, Menlo, Consolas, 'DejaVu Sans Mono', monospace"
  pen.text_align = :center
  pen.text_baseline = :middle
}

pub fn oval(pen: Pen, color: Str, x: F64, y: F64, across: F64, down: F64, tilt: F64 = 0.0) {
  pen.fill_style = color
  pen.begin_path()
  pen.ellipse(x, y, across, down, tilt, 0, tau)
  pen.fill()
}

// The outline is an SVG path.
pub fn shape(pen: Pen, color: Str, outline: Str) {
  pen.fill_style = color
  pen.fill(Path2D(outline))
}

pub fn line(pen: Pen, color: Str, thickness: F64, path: Str) {
  pen.stroke_style = color
  pen.line_width = thickness
  pen.line_cap = :round
  pen.line_join = :round
  pen.stroke(Path2D(path))
}

// Draws with the origin at a point, and then puts the pen back as it was.
pub fn at(pen: Pen, origin: Point, draw: fn(), turn: F64 = 0.0) {
  pen.save()
  pen.translate(origin.x, origin.y)
  pen.rotate(turn)
  draw()
  pen.restore()
}
