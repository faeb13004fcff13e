// Plans the steps in which a row is changed, so that a power cut in one can't leave it with an
// entry that nobody wrote. It touches no memory.

part proofs/flaws

import ../bits { Bits, Cell }
import ../codec { Entry, check_bits, check_total, decode, syndrome }
import ../terms/cutting { completes_another, is_barred, is_safe_step }
import ./masks
import ./pointers

// For each bit of the two checks, the cells that it depends on. The build tests this `where`.
type CheckCells { of: [Bits; check_bits] }
  where every bit in 0..check_bits {
    every cell in 0..bits.cells_per_row { of[bit].has(cell) == can_flip(cell, bit) }
  }

const check_cells = CheckCells { of: make_check_cells() }

// What to write next, to bring a row nearer to `wanted` in a way that's safe to cut. It's `held` if
// the way is barred.
pub fn next_step(held: Bits, wanted: Bits, goal: Entry?) -> Bits {
  claim is_safe_step(held, result, goal)
  claim held.xor(result).is_within(held.xor(wanted))
  claim if result == held { is_barred(held, wanted, goal) }

  // A pointer goes in and out of use as its cells change. So those go first, while the other cells
  // still keep the row away from any entry.
  changes = held.xor(wanted)
  proof staying_is_safe(held, changes, goal)
  if change_one(held, changes.without(masks.masked_cells), goal) is some(next) { return next }

  // Any number of cells can change at once, so long as one bit of the checks stays wrong.
  many = changes.without(flaw(held))
  proof changing_many_cells(held, changes, goal)
  if not many.is_empty() { return held.xor(many) }

  change_one(held, changes, goal) else held
}

// The row with the first of these cells changed that does no harm.
fn change_one(held: Bits, cells: Bits, goal: Entry?) -> Bits? {
  claim if result is some(next) {
    is_safe_step(held, next, goal) and next != held and held.xor(next).is_within(cells)
  } else {
    every cell in 0..bits.cells_per_row {
      if cells.holds(cell) { completes_another(held, cell, goal) }
    }
  }

  var untried = cells
  loop {
    invariant every cell in 0..bits.cells_per_row {
      if cells.holds(cell) { untried.holds(cell) or completes_another(held, cell, goal) }
    }

    decreases untried.count()

    proof bits.taking_the_first(untried)
    proof bits.the_first_is_within(untried, cells)
    cell = try untried.first()
    next = held.xor(bits.only(cell))
    entry = decode(next)
    proof changing_one_cell(held, cell, goal)
    if entry is none or entry == goal or entry == decode(held) { return next }
    untried.flip(cell)
  }
}

// The cells that one failing bit of a row's checks depends on. There are usually about 55. If
// none fails, it's all of them.
fn flaw(row: Bits) -> Bits {
  claim every changes: Bits {
    if decode(row) is none { decode(row.xor(changes.without(result))) is none }
  }

  claim if decode(row) is not none { result == bits.ones }

  failing = syndrome(row.xor(pointers.flips(row)).intersection(masks.masked_cells)) ^ check_total
  proof an_entry_has_no_flaw(row)
  if failing == 0 { return bits.ones }

  bit = failing.trailing_zeros()
  proof a_failing_bit_stays_so(check_cells, row, bit)
  check_cells.of[bit]
}

// Whether changing a cell can flip a bit of the syndrome. A pointer's can flip any.
fn can_flip(cell: Cell, bit: Int) -> Bool {
  cell >= masks.masked_count or ((syndrome(bits.only(cell)) >> bit) & 1) == 1
}

fn make_check_cells() -> [Bits; check_bits] {
  var cells = [bits.zeros; check_bits]
  for bit in 0..check_bits {
    for cell in 0..bits.cells_per_row {
      if can_flip(cell, bit) { cells[bit].flip(cell) }
    }
  }

  cells
}
