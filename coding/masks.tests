type Selector = Int where 0 <= it < 1 << 17

// The selector bits whose parity gives this cell of a mask.
fn equation(cell: Cell) -> Int {
  var found = 0
  for bit, generator in generators { found |= Int(generator.has(cell)) << bit }
  found
}

// An odd number of odd-weight equations can't cancel, and two or four can only if pairs' sums
// repeat.
test "the equations of any five cells are independent" {
  equations = List.filled_by(masked_count, cell => equation(cell))
  var is_seen = List.filled(1 << selector_size, false)
  for index, one in equations {
    expect one.count_ones() % 2 == 1
    for other in equations[..index] {
      expect one != other and not is_seen[one ^ other]
      is_seen[one ^ other] = true
    }
  }
}

test "a mask follows the equations, and spells out its selector" (selector: Selector) {
  mask = named_by(Bits { words: [0, 0, 0, u64(selector) << 20] })
  expect mask.words[3] >> 20 == u64(selector)
  for cell in 0..256 {
    expect mask.has(cell) == ((equation(cell) & selector).count_ones() % 2 == 1)
  }
}

test "the solver finds a fitting mask whenever there is one" (
  plain: Bits,
  hidden: Bits,
  cells: List<Cell>,
) {
  var stuck = Stuck.new()
  for cell in cells { stuck.add(bits.only(cell), plain.xor(named_by(hidden))) }

  row = solve(plain, stuck).row
  expect stuck.conflicts(row).is_empty()
  expect named_by(row.xor(plain)) == row.xor(plain)
}

test "the rank counts independent equations" {
  var stuck = Stuck.new()
  expect solve(bits.zeros, stuck).rank == 0
  for cell in [0, 63, 64, 211, 228] { stuck.add(bits.only(cell), bits.ones) }
  expect solve(bits.zeros, stuck).rank == 5
  stuck.add(bits.ones, bits.ones)
  expect solve(bits.zeros, stuck).rank == 17
}
