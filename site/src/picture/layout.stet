// Where things go in the picture. Its units are scaled to whatever size the canvas has.
import ../rules/grid { Cell }

pub const width = 1000.0
pub const height = 730.0
pub const shoreline = 640.0

// How far apart the grid's columns and rows are.
pub const column_width = 30.0
pub const row_height = 48.0

pub data Point { x: F64, y: F64 }

pub fn center_of(cell: Cell) -> Point {
  Point { x: 80.0 + column_width * F64(cell.column), y: 92.0 + row_height * F64(cell.row) }
}

// Which way to face to look from one cell to another: -1 for left, and otherwise 1.
pub fn side(from: Cell, to: Cell) -> F64 {
  if to.column < from.column { -1.0 } else { 1.0 }
}

pub fn nearest_cell(point: Point) -> Cell {
  grid.all_cells().min_by(cell => center_of(cell).distance_to(point).to_int_clamped())
    else panic("the grid has cells")
}

pub fn Point.moved(self, x: F64, y: F64) -> Point { Point { x: @x + x, y: @y + y } }

pub fn Point.distance_to(self, other: Point) -> F64 { (other.x - @x).hypot(other.y - @y) }

pub fn Point.part_way_to(self, other: Point, part: F64) -> Point {
  @moved((other.x - @x) * part, (other.y - @y) * part)
}

// Words are drawn larger on a small canvas, so that they can still be read on a phone.
pub fn text_size(canvas_width: F64) -> F64 {
  claim if canvas_width >= 0.0 { 21.0 <= result <= 28.0 }

  (11_000.0 / canvas_width).clamp(21.0, 28.0)
}
