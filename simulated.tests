test "a stuck cell ignores writes, and no other cell does" (cell: Cell, value: Bool, wanted: Bits) {
  var chip = Chip.new(2)
  chip.stick(1, cell, value)
  with Cells = edit chip {
    Cells.write(1, wanted)
    expect Cells.read(1).has(cell) == value
    expect Cells.read(1).xor(wanted).without(bits.only(cell)).is_empty()
    expect Cells.read(0) == bits.zeros and Cells.row_count() == 2
  }
}

test "freezing a cell keeps its value" {
  var chip = Chip.new(1)
  with Cells = edit chip { Cells.write(0, bits.only(9)) }
  for cell in [8, 9] { chip.freeze(0, cell) }
  with Cells = edit chip { Cells.write(0, bits.only(8)) }
  expect chip.peek(0) == bits.only(9)
}

test "a cell wears out on its last change, and only changes wear it" {
  var chip = Chip.wearing(1, 3, 3, seed: 0)
  with Cells = edit chip {
    for wanted in [bits.only(70), bits.only(70), bits.zeros, bits.zeros] { Cells.write(0, wanted) }
  }

  expect chip.stuck_cells(0).is_empty()
  with Cells = edit chip {
    for wanted in [bits.only(70), bits.zeros] { Cells.write(0, wanted) }
  }

  expect chip.stuck_cells(0) == bits.only(70) and chip.peek(0) == bits.only(70)
}
