expect all_cells().size == 6 * 15 + 5 * 14

expect distance(cell(0, 0), cell(8, 0)) == 4
expect distance(cell(4, 0), cell(4, 6)) == 6
expect distance(cell(0, 10), cell(28, 0)) == 19

test "a step points as directly at its goal as it can" {
  expect step_toward(cell(4, 4), cell(15, 3)) == cell(6, 4)
  expect step_toward(cell(4, 4), cell(10, 0)) == cell(5, 3)
  expect step_toward(cell(4, 4), cell(1, 7)) == cell(3, 5)
}

test "between two steps that are just as direct, he takes the slanting one, or leans to the middle" {
  expect step_toward(cell(4, 4), cell(10, 2)) == cell(5, 3)
  expect step_toward(cell(12, 4), cell(12, 8)) == cell(13, 5)
  expect step_toward(cell(14, 4), cell(14, 8)) == cell(13, 5)
}

test "a walk straight up an edge stays on the grid" {
  expect step_toward(cell(0, 4), cell(0, 0)) == cell(1, 3)
  expect step_toward(cell(28, 4), cell(28, 0)) == cell(27, 3)
}
