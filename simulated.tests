test "a stuck cell ignores writes, and no other cell does" (cell: Cell, value: Bool, wanted: Bits) {
  var chip = Chip.new(2)
  chip.stick(1, cell, value)
  with Cells = edit chip {
    Cells.write(1, wanted)
    expect Cells.read(1).has(cell) == value
    expect Cells.read(1).xor(wanted).without(bits.only(cell)).is_empty()
    expect Cells.read(0) == bits.zeros and Cells.row_count() == 2
  }
}

test "freezing a cell keeps its value" {
  var chip = Chip.new(1)
  with Cells = edit chip { Cells.write(0, bits.only(9)) }
  for cell in [8, 9] { chip.freeze(0, cell) }
  with Cells = edit chip { Cells.write(0, bits.only(8)) }
  expect chip.peek(0) == bits.only(9)
}

test "a cell wears out on its last change, and only changes wear it" {
  var chip = Chip.wearing(1, 3, 3, seed: 0)
  with Cells = edit chip {
    for wanted in [bits.only(70), bits.only(70), bits.zeros, bits.zeros] { Cells.write(0, wanted) }
  }

  expect chip.stuck_cells(0).is_empty()
  with Cells = edit chip {
    for wanted in [bits.only(70), bits.zeros] { Cells.write(0, wanted) }
  }

  expect chip.stuck_cells(0) == bits.only(70) and chip.peek(0) == bits.only(70)
}

test "a cut write changes just the given cells, and no later one happens" (
  cells: Bits,
  stuck: Cell,
) {
  var chip = Chip.new(4)
  cut_row = each(u32(0), 1, 3)
  chip.freeze(cut_row, stuck)
  chip.cut_power(after_writes: cut_row, cells)
  for row in u32(0)..4 {
    with Cells = edit chip { Cells.write(row, bits.ones) }
    expect chip.has_power() == (row < cut_row)
  }

  for row in u32(0)..cut_row { expect chip.peek(row) == bits.ones }
  expect chip.peek(cut_row) == cells.without(bits.only(stuck))
  for row in cut_row + 1..4 { expect chip.peek(row) == bits.zeros }
}

test "restoring the power ends a cut, or calls it off" {
  var chip = Chip.new(1)
  chip.cut_power(after_writes: each(0, 1), bits.zeros)
  with Cells = edit chip { Cells.write(0, bits.only(1)) }
  chip.restore_power()
  with Cells = edit chip { Cells.write(0, bits.only(2)) }
  expect chip.has_power() and chip.peek(0) == bits.only(2)
}

test "another cut doesn't bring the power back" {
  var chip = Chip.new(1)
  for cells in [bits.zeros, bits.ones] {
    chip.cut_power(after_writes: 0, cells)
    with Cells = edit chip { Cells.write(0, bits.ones) }
  }

  expect chip.peek(0) == bits.zeros
}

test "a cut write only wears the cells that it changes" {
  var chip = Chip.wearing(1, 1, 1, seed: 0)
  chip.cut_power(after_writes: 0, bits.only(70))
  with Cells = edit chip {
    for _ in 0..2 { Cells.write(0, bits.ones) }
  }

  expect chip.stuck_cells(0) == bits.only(70)
}
