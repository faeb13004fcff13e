test "a set of one cell has that cell and no other" (cell: Cell, other: Cell) {
  expect only(cell).has(other) == (cell == other)
  expect only(cell).first() == cell and only(cell).count() == 1
}

test "whole rows combine as their cells do" (a: Bits, b: Bits, cell: Cell) {
  expect a.xor(b).has(cell) == (a.has(cell) != b.has(cell))
  expect a.union(b).has(cell) == (a.has(cell) or b.has(cell))
  expect a.intersection(b).has(cell) == (a.has(cell) and b.has(cell))
  expect a.without(b).has(cell) == (a.has(cell) and not b.has(cell))
  expect a.inverted().has(cell) != a.has(cell)
}

expect zeros.is_empty() and zeros.first() is none
expect ones.count() == 256 and ones.first() == 0

test "only a stuck cell with the wrong value is a conflict" {
  var stuck = Stuck.new()
  stuck.add(only(3).union(only(200)), only(200).union(only(7)))
  expect stuck.conflicts(zeros) == only(200)
  expect stuck.conflicts(ones) == only(3)
}
