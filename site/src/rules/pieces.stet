// The changes that a player can make to a sketch.
import ./beach { Dune, Stone }
import ./flaws { fits_a_stone, longest_reach }
import ./grid { Cell, cell, distance, last_column, last_row }
import ./sketch { Sketch }

const middle = cell(14, 4)
const new_dune_reach = 2

// A stone is known by its word, and a dune by its position in the list.
pub type Piece = nest | fox | stone(Text) | dune(Int)
pub type Direction = left | up | down | right

pub fn Piece.title(self) -> Text {
  match self {
    :nest => "The nest"
    :fox => "The fox"
    :stone(word) => "Stone {word}"
    :dune(i) => "Dune {i + 1}"
  }
}

pub fn pieces_of(sketch: Sketch) -> List<Piece> {
  var pieces: List<Piece> = [:fox, :nest]
  for stone in sketch.stones { pieces.push(:stone(stone.word)) }
  for i in 0..sketch.dunes.size { pieces.push(:dune(i)) }
  pieces
}

fn find_stone(sketch: Sketch, word: Str) -> Int {
  sketch.stones.find_where(stone => stone.word == word) else panic("there's no such stone")
}

pub fn place_of(sketch: Sketch, piece: Piece) -> Cell {
  match piece {
    :nest => sketch.nest
    :fox => sketch.fox_start
    :stone(word) => sketch.stones[find_stone(sketch, word)].cell
    :dune(i) => sketch.dunes[i].center
  }
}

pub fn move(edit sketch: Sketch, piece: Piece, to: Cell) {
  match piece {
    :nest => sketch.nest = to
    :fox => sketch.fox_start = to
    :stone(word) => sketch.stones[find_stone(sketch, word)].cell = to
    :dune(i) => sketch.dunes[i].center = to
  }
}

pub fn nudge(edit sketch: Sketch, piece: Piece, direction: Direction) {
  move(edit sketch, piece, beside(place_of(sketch, piece), direction))
}

// The nest and the fox always stay.
pub fn remove(edit sketch: Sketch, piece: Piece) {
  match piece {
    :nest | :fox => {}
    :stone(word) => _ = sketch.stones.remove(find_stone(sketch, word))
    :dune(i) => _ = sketch.dunes.remove(i)
  }
}

pub fn resize_dune(edit sketch: Sketch, dune: Int, steps: Int) {
  reach = sketch.dunes[dune].radius + steps
  if 1 <= reach <= longest_reach { sketch.dunes[dune].radius = reach }
}

pub fn add_stone(edit sketch: Sketch, word: Str) -> Piece {
  place = place_for_new_piece(it => fits_a_stone(it, sketch.nest, sketch.fox_start, sketch.stones))
  sketch.stones.push(Stone { word, cell: place })
  :stone(word)
}

pub fn add_dune(edit sketch: Sketch) -> Piece {
  center = place_for_new_piece(it => {
    min(distance(it, sketch.nest), distance(it, sketch.fox_start)) > new_dune_reach
      and not sketch.dunes.any(dune => dune.covers(it))
  })

  sketch.dunes.push(Dune { center, radius: new_dune_reach })
  :dune(sketch.dunes.size - 1)
}

// A new piece goes as near the middle as it fits, or else right there.
fn place_for_new_piece(fits: fn(Cell) -> Bool) -> Cell {
  grid.all_cells().filter(fits).min_by(place => distance(place, middle)) else middle
}

// The next cell in a direction, or the same one at the edge. No cell is straight above another, so
// going up or down zigzags between two columns.
fn beside(place: Cell, direction: Direction) -> Cell {
  zigzag = if place.row % 2 == 0 and place.column < last_column { 1 } else { -1 }
  (across, down) = match direction {
    :left => (-2, 0)
    :right => (2, 0)
    :up => (zigzag, -1)
    :down => (zigzag, 1)
  }

  (column, row) = (place.column + across, place.row + down)
  if 0 <= column <= last_column and 0 <= row <= last_row { cell(column, row) } else { place }
}
