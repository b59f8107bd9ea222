// A stone, with its word, the letters that the fox has matched, and the scratches of past tricks.
import browser
import ../rules/beach { Stone }
import ./layout { Point, center_of }
import ./paint {
  Pen, at, cream, danger, ink, letter_pitch, line, lure, oval, set_font, shadow, shape,
}

pub fn half_width(stone: Stone, size: F64) -> F64 {
  (F64(stone.word.size) * letter_pitch + 1.4) * size / 2.0
}

// The word is just below the stone's cell, so that the fox can stand there without hiding it.
pub fn face_of(stone: Stone, size: F64) -> Point {
  center = center_of(stone.cell)
  margin = half_width(stone, size) + 6.0
  Point { x: center.x.clamp(margin, layout.width - margin), y: center.y + size * 0.85 }
}

pub fn letter_center(stone: Stone, index: Int, size: F64) -> Point {
  face_of(stone, size)
    .moved((F64(index) - F64(stone.word.size - 1) / 2.0) * letter_pitch * size, 0.0)
}

// `matched` is how many letters he has matched, and is 0 unless this stone is his guess. `tricks`
// has a fraction while a new scratch is being cut.
pub fn draw(pen: Pen, stone: Stone, size: F64, matched: Int, tricks: F64) {
  at(pen, face_of(stone, size), () => draw_rock(pen, half_width(stone, size), size, matched > 0))
  set_font(pen, size)
  for i, letter in stone.word.bytes {
    at(pen, letter_center(stone, i, size), () => {
      if i < matched { draw_highlight(pen, size) }
      scratch = (tricks - F64(i)).clamp(0.0, 1.0)
      pen.fill_style = if i < matched { cream } else { ink }
      pen.fill_text("{Char(letter)}", 0, size * 0.06)
      if scratch > 0.0 { draw_scratch(pen, size, scratch) }
    })
  }
}

fn draw_rock(pen: Pen, half: F64, size: F64, is_guessed: Bool) {
  (top, bottom) = (-size * 1.4, size * 0.95)
  outline = "M{-half} {bottom * 0.3} C{-half} {top * 0.8} {-half * 0.6} {top} {-half * 0.1} {top}"
    + " C{half * 0.7} {top} {half} {top * 0.6} {half} {bottom * 0.3}"
    + " Q{half} {bottom} {half * 0.6} {bottom} H{-half * 0.6} Q{-half} {bottom} {-half} {bottom * 0.3}"
  oval(pen, shadow, 4.0, bottom * 0.8, half + 6.0, size * 0.5)
  if is_guessed { line(pen, lure, 9.0, outline) }
  at(pen, Point { x: 0.0, y: 3.0 }, () => shape(pen, "#8b8c8c", outline))
  shape(pen, if is_guessed { "#eef3ee" } else { "#cfd0cb" }, outline)
  oval(pen, "rgb(255 255 255 / 0.4)", -half * 0.2, top * 0.7, half * 0.42, size * 0.2, tilt: -0.06)
}

fn draw_highlight(pen: Pen, size: F64) {
  across = letter_pitch * size + 0.8
  pen.fill_style = lure
  pen.fill_rect(-across / 2.0, -size * 0.58, across, size * 1.16)
}

fn draw_scratch(pen: Pen, size: F64, part: F64) {
  (x, y) = (size * 0.26, -size * 0.62)
  line(pen, danger, size * 0.13, "M{x} {y} l{-2.0 * x * part} {-2.0 * y * part}")
}
