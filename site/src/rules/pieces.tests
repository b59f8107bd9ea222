import ./levels { levels }

fn flutter() -> Sketch { Sketch.of(levels[0].beach) }

test "moving a piece moves no other" {
  before = Sketch.of(levels[5].beach)
  for piece in pieces_of(before) {
    var sketch = copy before
    move(edit sketch, piece, cell(0, 10))
    expect place_of(sketch, piece) == cell(0, 10)
    expect pieces_of(before).filter(it => place_of(sketch, it) != place_of(before, it)) == [piece]
  }
}

test "stones and dunes can be removed, but not the nest or the fox" {
  var sketch = flutter()
  remove(edit sketch, :stone("PUFF"))
  expect pieces_of(sketch) == [:fox, :nest, :stone("CARP"), :stone("WHISK"), :dune(0)]
  for piece in pieces_of(sketch) { remove(edit sketch, piece) }
  expect pieces_of(sketch) == [:fox, :nest]
}

test "new stones and dunes go where they break no rule" {
  var sketch = flutter()
  for word in ["BARGE", "CORN", "HARP", "LIME", "MOTH", "SEAL"] {
    expect add_stone(edit sketch, word) == :stone(word)
  }

  expect add_dune(edit sketch) == :dune(1)
  expect add_dune(edit sketch) == :dune(2)
  expect flaws.in_sketch(sketch) is none and sketch.stones.size == 9
}

test "a dune's reach stays from one step to four" {
  var sketch = flutter(), reaches = List<Int>()
  for steps in [1, -1, -1, -1, -1, 1] {
    resize_dune(edit sketch, 0, steps)
    reaches.push(sketch.dunes[0].radius)
  }

  expect reaches == [4, 3, 2, 1, 1, 2]
}

test "the four directions lead to every cell, a step at a time, and stop at the edges" {
  for goal in grid.all_cells() {
    var place = cell(28, 10)
    for _ in 0..last_row - goal.row { place = beside(place, :up) }
    for _ in 0..20 { place = beside(place, :left) }
    for _ in 0..goal.column / 2 { place = beside(place, :right) }
    expect place == goal
    expect Direction.all.all(direction => distance(goal, beside(goal, direction)) <= 1)
  }

  expect beside(cell(10, 6), :up) == cell(11, 5) and beside(cell(11, 5), :down) == cell(10, 6)
}
