test "the rows have seven and eight cells by turns" {
  expect List.filled_by(7, n => cells.count(cell => row(cell) == n)) == [7, 8, 7, 8, 7, 8, 7]
}

test "a cell in the middle touches six others" {
  expect neighbors(18) == [10, 11, 17, 19, 25, 26]
  expect cells.count(cell => distance(18, cell) == 2) == 12
}

test "the edges don't wrap around" {
  expect neighbors(0) == [1, 7, 8]
  expect neighbors(7) == [0, 8, 15]
  expect neighbors(14) == [6, 13, 21]
  expect neighbors(51) == [43, 44, 50]
}

test "a distance is one more than that of the nearest neighbor" (a: Cell, b: Cell) {
  nearest = neighbors(a).map(next => distance(next, b)).min() else panic("no neighbors")
  expect distance(a, b) == if a == b { 0 } else { nearest + 1 }
}

test "steps up and down keep to a column, and every step stops at an edge" {
  expect (step(3, :down), step(10, :down), step(18, :up), step(10, :up)) == (10, 18, 10, 3)
  expect (step(3, :up), step(48, :down), step(7, :left), step(14, :right)) == (3, 48, 7, 14)
}
