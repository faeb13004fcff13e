// Repair pointers, which each tell a reader to flip one cell.
//
// A row's last 27 cells are three pointers, and no mask covers them. Each has eight cells of
// address and one more, and is in use if an odd number of its nine cells are set. So pointers can
// wear out too: one working cell is enough to keep a pointer out of use, whatever the other eight
// do.

part proofs/pointers

import ../bits { Bits, Cell, Stuck }
import ./masks

pub const pointer_count = 3
const pointer_size = 9
const all_nine: u64 = (1 << pointer_size) - 1

type Pointer = Int where 0 <= it < pointer_count

// Every order in which pointers could be given out.
const orders: [[Pointer; 3]; 6] = [[0, 1, 2], [0, 2, 1], [1, 0, 2], [1, 2, 0], [2, 0, 1], [2, 1, 0]]

// The cells that a row's pointers flip.
pub fn flips(row: Bits) -> Bits {
  claim result == masks.covered(addressed(row))

  var cells = bits.zeros
  if row.without(masks.masked_cells).is_empty() { return cells }

  for pointer in 0..pointer_count {
    invariant cells == addressed_by_first(row, pointer)

    value = field(row, pointer)
    if is_in_use(value) { cells.flip(Int(value & 0xff)) }
  }

  cells.intersection(masks.masked_cells)
}

// How many of a row's pointers are in use.
pub fn spent(row: Bits) -> Int { count(pointer => is_in_use(field(row, pointer))) }

// How many pointers have no stuck cell, and so can be aimed anywhere.
pub fn healthy(stuck: Stuck) -> Int { count(pointer => field(stuck.cells, pointer) == 0) }

// Pointer cells that agree with the stuck ones and have as few pointers in use as they can. That's
// none, unless all nine of a pointer's cells are stuck.
pub fn idle(stuck: Stuck) -> Bits {
  claim masks.covered(result).is_empty()
  claim stuck.conflicts(result).without(masks.masked_cells).is_empty() by bits

  var row = bits.zeros
  for pointer in 0..pointer_count {
    var value = field(stuck.values, pointer)
    working = all_nine & ~field(stuck.cells, pointer)
    if is_in_use(value) and working != 0 { value |= u64(1) << working.trailing_zeros() }
    set_field(edit row, pointer, value)
  }

  row
}

// Returns `idle_row` with a pointer aimed at each of the targets, if enough pointers can reach
// them.
pub fn aim(idle_row: Bits, targets: Bits, stuck: Stuck) -> Bits? {
  claim if result is some(row) { masks.covered(row) == masks.covered(idle_row) }
  claim if result is some(row) { stuck.conflicts(row).without(masks.masked_cells).is_empty() }
  claim if result is some(row) { addressed(row) == addressed(idle_row).xor(targets) }

  if targets.count() > pointer_count { return none }

  for order in orders {
    var row = idle_row, remaining = targets
    for pointer in order {
      invariant masks.covered(row) == masks.covered(idle_row)
      invariant addressed(row).xor(remaining) == addressed(idle_row).xor(targets)

      target = remaining.first() else break
      if is_in_use(field(row, pointer)) { break }
      spec (earlier, left) = (row, remaining)
      set_field(edit row, pointer, pointing_at(target))
      remaining.flip(target)
      proof aiming_one(earlier, row, pointer, target, left)
    }

    if remaining.is_empty() and stuck.conflicts(row).without(masks.masked_cells).is_empty() {
      return row
    }
  }

  none
}

fn is_in_use(value: u64) -> Bool { value.count_ones() % 2 == 1 }

fn pointing_at(cell: Cell) -> u64 {
  claim is_in_use(result) and result & 0xff == cell and result <= all_nine

  address = u64(cell)
  if is_in_use(address) { address } else { address | 0x100 }
}

fn count(matches: fn(Pointer) -> Bool) -> Int {
  Int(matches(0)) + Int(matches(1)) + Int(matches(2))
}

fn offset(pointer: Pointer) -> Int { masks.masked_count % 64 + pointer * pointer_size }

fn field(row: Bits, pointer: Pointer) -> u64 { (row.words[3] >> offset(pointer)) & all_nine }

fn set_field(edit row: Bits, pointer: Pointer, value: u64) {
  require value <= all_nine
  claim masks.covered(row) == masks.covered(old row)
  claim every other in 0..pointer_count {
    field(row, other) == if other == pointer { value } else { field(old row, other) }
  }

  row.words[3] ^= (field(row, pointer) ^ value) << offset(pointer)
}
