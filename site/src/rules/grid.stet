// The beach is a grid of hexagons, and the fox moves from a cell to one of the six around it.

pub const last_column = 28
pub const last_row = 10

// Columns count half cells, since each row is shifted by half a cell from the one above. So a step
// is either two columns sideways, or one column and one row.
pub data Cell { column: Int, row: Int }
  where 0 <= column <= last_column and 0 <= row <= last_row and (column + row) % 2 == 0

pub fn cell(column: Int, row: Int) -> Cell { Cell { column, row } }

pub fn all_cells() -> List<Cell> {
  var cells = List<Cell>()
  for row in 0..=last_row {
    for column in row % 2..=last_column by 2 { cells.push(Cell { column, row }) }
  }

  cells
}

spec fn are_neighbors(a: Cell, b: Cell) -> Bool {
  across = (a.column - b.column).abs()
  down = (a.row - b.row).abs()
  (across == 2 and down == 0) or (across == 1 and down == 1)
}

// The fewest steps that lead from one cell to the other.
pub fn distance(a: Cell, b: Cell) -> Int {
  claim result >= 0
  claim (result == 0) == (a == b)
  claim (result == 1) == are_neighbors(a, b)

  across = (a.column - b.column).abs()
  down = (a.row - b.row).abs()
  down + max(0, across - down) / 2
}

// Of the steps that lead toward the goal, this picks the one that points most directly at it.
pub fn step_toward(from: Cell, goal: Cell) -> Cell {
  claim if from == goal { result == from } else { are_neighbors(from, result) }
  claim distance(result, goal) == max(0, distance(from, goal) - 1)

  // A step off the grid would panic.
  claim never panics

  if from == goal { return from }
  across = goal.column - from.column
  down = goal.row - from.row

  // No step goes straight up or down, so he leans toward the middle, where there's always room.
  goes_right = across > 0 or (across == 0 and from.column < last_column / 2)
  sideways = if goes_right { 1 } else { -1 }
  if across.abs() > 3 * down.abs() {
    Cell { column: from.column + 2 * sideways, row: from.row }
  } else {
    Cell { column: from.column + sideways, row: from.row + (if down > 0 { 1 } else { -1 }) }
  }
}

// With step_toward's claims, this shows that a distance really is the length of the shortest walk.
pub proof fn no_step_is_a_shortcut(from: Cell, to: Cell, goal: Cell) {
  claim if are_neighbors(from, to) { distance(to, goal) >= distance(from, goal) - 1 }
}

// The square of the straight line between two cells, in columns. A row is √3 columns high.
spec fn squared_gap(a: Cell, b: Cell) -> Int {
  (across, down) = (a.column - b.column, a.row - b.row)
  across * across + 3 * down * down
}

// He runs straight: no other step would bring him nearer to his goal as the crow flies.
pub proof fn no_step_is_more_direct(from: Cell, to: Cell, goal: Cell) {
  claim if are_neighbors(from, to) {
    squared_gap(step_toward(from, goal), goal) <= squared_gap(to, goal)
  }
}
