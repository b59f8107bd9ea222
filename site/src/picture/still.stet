// The maker's picture, in which nothing moves by itself.
import browser
import ../rules/beach { Dune }
import ../rules/pieces { Piece, place_of }
import ../rules/sketch { Sketch }
import ./fox_figure
import ./ground
import ./layout { center_of, column_width, row_height, side }
import ./nest
import ./paint { Pen, at, cream, line, lure, oval }
import ./sea
import ./stones

const pebble_seed = 1

pub fn draw(pen: Pen, sketch: Sketch, chosen: Piece?, text_size: F64) {
  ground.draw(pen, sketch.dunes, pebble_seed)
  if chosen is some(:dune(i)) { draw_reach(pen, sketch.dunes[i]) }
  sea.draw(pen, 0.0)
  for stone in sketch.stones { stones.draw(pen, stone, text_size, 0, 0.0) }
  at(pen, center_of(sketch.nest), () => nest.draw(pen, 0, 0.0))

  facing = side(sketch.fox_start, sketch.nest)
  at(pen, center_of(sketch.fox_start), () => fox_figure.draw(pen, 0.0, 0.0, facing, true))

  // A piece is wider than a cell, so a dot shows which one it's on.
  dot = center_of(place_of(sketch, chosen else return))
  oval(pen, cream, dot.x, dot.y, 8.0, 8.0)
  oval(pen, lure, dot.x, dot.y, 5.5, 5.5)
}

// Dunes run into each other, so the chosen one is outlined through its farthest cells.
fn draw_reach(pen: Pen, dune: Dune) {
  (x, y) = (column_width * F64(dune.radius), row_height * F64(dune.radius))
  outline = "M{-2.0 * x} 0 L{-x} {-y} H{x} L{2.0 * x} 0 L{x} {y} H{-x} Z"
  at(pen, center_of(dune.center), () => line(pen, lure, 2.5, outline))
}
