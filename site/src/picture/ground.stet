// The sand and the dunes, which are painted once for each beach.
import browser
import random { Rng }
import ../rules/beach { Dune }
import ../rules/grid { Cell }
import ./layout { Point, center_of, height, shoreline, width }
import ./paint { Pen, at, line, oval, shadow, shape }

// With the same seed, the pebbles stay put when it's drawn again.
pub fn draw(pen: Pen, dunes: [Dune], seed: Int) {
  var rng = random.new(seed)
  draw_sand(pen, edit rng)
  for _ in 0..26 { draw_flotsam(pen, edit rng) }

  in_dunes = grid.all_cells().filter(cell => dunes.any(dune => dune.covers(cell)))
  grass = in_dunes.flat_map(cell => patches(cell))
  draw_dunes(pen, grass)
  for cell in grid.all_cells() {
    center = center_of(cell)
    color = if in_dunes.has(cell) { "rgb(52 84 36 / 0.35)" } else { "rgb(140 104 56 / 0.3)" }
    oval(pen, color, center.x, center.y, 3.4, 2.6)
  }

  for patch in grass {
    for _ in 0..2 {
      draw_tuft(pen, patch.moved(spread(edit rng, 26.0), spread(edit rng, 18.0)), edit rng)
    }
  }
}

fn spread(edit rng: Rng, reach: F64) -> F64 { (rng.float() * 2.0 - 1.0) * reach }

fn draw_sand(pen: Pen, edit rng: Rng) {
  sand = pen.create_linear_gradient(0, 0, 0, shoreline)
  sand.add_color_stop(0, "#f8e9c6")
  sand.add_color_stop(0.85, "#f0d9a8")
  sand.add_color_stop(1, "#d9bd8c")
  pen.fill_style = sand
  pen.fill_rect(0, 0, width, height)

  for _ in 0..46 {
    ripple = Point { x: rng.float() * width, y: rng.float() * shoreline }
    at(pen, ripple, turn: -0.12, () => {
      line(pen, "rgb(255 252 238 / 0.45)", 3.0, "M-44 0 q22 -9 44 0 t44 0")
      line(pen, "rgb(176 136 78 / 0.11)", 3.0, "M-44 3 q22 -9 44 0 t44 0")
    })
  }

  pen.fill_style = "rgb(140 104 56 / 0.2)"
  for _ in 0..1500 {
    pen.fill_rect(rng.float() * width, rng.float() * height, 1.4, 1.4)
  }
}

// Shells and weed gather along the tide line, where they can't be taken for part of the puzzle.
fn draw_flotsam(pen: Pen, edit rng: Rng) {
  place = Point { x: rng.float() * width, y: shoreline - 26.0 + spread(edit rng, 16.0) }
  kind = rng.below(5)
  at(pen, place, turn: spread(edit rng, 0.9), () => match kind {
    0 => {
      shape(pen, "#fff4e8", "M0 6 L-8 -2 Q0 -12 8 -2 Z")
      line(pen, "#dcb49a", 0.9, "M0 6 L-4 -5 M0 6 V-7 M0 6 L4 -5")
    }
    1 | 2 => line(pen, "rgb(96 104 58 / 0.55)", 2.4, "M-16 0 q6 -6 12 -1 t14 -1 M-4 -1 q3 6 11 6")
    else => {
      oval(pen, shadow, 1.0, 2.0, 6.0, 3.5)
      oval(pen, "#b3a898", 0.0, 0.0, 5.5, 3.8)
    }
  })
}

// Grass that reaches the edge of the grid carries on out of the picture.
fn patches(cell: Cell) -> List<Point> {
  outward = if cell.column <= 1 {
    -60.0
  } else if cell.column >= grid.last_column - 1 {
    60.0
  } else {
    0.0
  }

  var points = List<Point>()
  for up in 0..(if cell.row == 0 { 3 } else { 1 }) {
    for out in 0..(if outward == 0.0 { 1 } else { 3 }) {
      points.push(center_of(cell).moved(outward * F64(out), -46.0 * F64(up)))
    }
  }

  points
}

fn draw_dunes(pen: Pen, grass: [Point]) {
  for patch in grass { oval(pen, "#e2cd92", patch.x, patch.y + 6.0, 47.0, 37.0) }
  for patch in grass { oval(pen, "#84a05a", patch.x, patch.y + 4.0, 40.0, 31.0) }
  for patch in grass { oval(pen, "#a6bf74", patch.x, patch.y - 1.0, 40.0, 31.0) }
}

fn draw_tuft(pen: Pen, root: Point, edit rng: Rng) {
  color = ["#6f9150", "#5c8046", "#c9d88f"][rng.below(3)]
  has_flower = rng.chance(0.14)
  at(pen, root, turn: 0.12 + spread(edit rng, 0.2), () => {
    line(pen, color, 1.8, "M0 0 q-2 -8 -8 -12 M1 0 q0 -10 -2 -18 M2 0 q2 -9 8 -14")
    if has_flower { oval(pen, "#f09ab5", -1.0, -19.0, 3.6, 3.2) }
  })
}
