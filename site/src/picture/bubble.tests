import ../rules/grid { cell }
import ./layout { center_of }

// On a phone, BARNACLE? is 87 to each side of its center, and the outer cells are 80 from the edge.
test "in a corner, a long guess is moved in from the edge" {
  (column, row) = (each(0, 28), each(0, 10))
  bubble = place(9, center_of(cell(column, row)), each(-1.0, 1.0), 28.0)
  expect bubble.center.x - bubble.half > 5.9 and bubble.center.x + bubble.half < 994.1
  expect bubble.center.y == if row == 0 { 30.0 } else { 476.0 }
}
