// Repair pointers, which each tell a reader to flip one cell.
//
// A row's last 27 cells are three pointers, and no mask covers them. Each has eight cells of
// address and one more, and is in use if an odd number of its nine cells are set. So pointers can
// wear out too: one working cell is enough to keep a pointer out of use, whatever the other eight
// do.

part proofs/pointers, proofs/rivals

import ../bits { Bits, Cell, Stuck }
import ./masks

pub const pointer_count = 3
const pointer_size = 9
const all_nine: u64 = (1 << pointer_size) - 1

type Pointer = Int where 0 <= it < pointer_count
type Order = [Pointer; pointer_count]

// Every order in which pointers could be given out.
const orders: [Order; 6] = [[0, 1, 2], [0, 2, 1], [1, 0, 2], [1, 2, 0], [2, 0, 1], [2, 1, 0]]

// The cells that a row's pointers flip.
pub fn flips(row: Bits) -> Bits {
  claim result == masks.covered(addressed(row))

  var cells = bits.zeros
  if row.without(masks.masked_cells).is_empty() { return cells }

  for pointer in 0..pointer_count {
    invariant cells == addressed_by_first(row, pointer)

    value = field(row, pointer)
    if is_in_use(value) { cells.flip(Int(value & 0xff)) }
  }

  cells.intersection(masks.masked_cells)
}

// How many of a row's pointers are in use.
pub fn spent(row: Bits) -> Int { count(pointer => is_in_use(field(row, pointer))) }

// How many pointers have no stuck cell, and so can be aimed anywhere.
pub fn healthy(stuck: Stuck) -> Int { count(pointer => field(stuck.cells, pointer) == 0) }

// Every way in which one pointer can change, if only these cells work.
pub fn changes(working: Bits) -> List<Bits> {
  var found = List<Bits>()
  for pointer in 0..pointer_count {
    for value in u64(1)..=all_nine {
      var change = bits.zeros
      set_field(edit change, pointer, value)
      if change.without(working).is_empty() { found.push(change) }
    }
  }

  found
}

// Each pointer has a cell that still works.
pub spec fn none_is_frozen(stuck: Stuck) -> Bool {
  every pointer in 0..pointer_count { field(stuck.cells, pointer) != all_nine }
}

// Pointer cells that agree with the stuck ones and have as few pointers in use as they can. That's
// none, unless all nine of a pointer's cells are stuck.
pub fn idle(stuck: Stuck) -> Bits {
  claim masks.covered(result).is_empty()
  claim fit(result, stuck) by bits
  claim every pointer in 0..3 {
    if is_in_use(field(result, pointer)) { field(stuck.cells, pointer) == all_nine }
  } by bits

  var row = bits.zeros
  for pointer in 0..pointer_count {
    var value = field(stuck.values, pointer)
    working = all_nine & ~field(stuck.cells, pointer)
    if is_in_use(value) and working != 0 { value |= u64(1) << working.trailing_zeros() }
    set_field(edit row, pointer, value)
  }

  row
}

// Returns `idle_row` with a pointer aimed at each of the targets, if enough pointers can reach
// them.
pub fn aim(idle_row: Bits, targets: Bits, stuck: Stuck) -> Bits? {
  claim if result is some(row) { is_aimed(row, idle_row, targets) and fit(row, stuck) }
  claim if result is none and targets.count() <= pointer_count and fit(idle_row, stuck) {
    every order in orders { no_rival_follows(order, idle_row, targets, stuck) }
  }

  if targets.count() > pointer_count { return none }

  for order in orders {
    proof misfit_has_no_rival(order, idle_row, targets, stuck)
    if aim_in_order(idle_row, targets, order) is some(row) and fit(row, stuck) { return row }
  }

  none
}

// Whether a row's pointers agree with the stuck cells.
pub fn fit(row: Bits, stuck: Stuck) -> Bool {
  stuck.conflicts(row).without(masks.masked_cells).is_empty()
}

fn aim_in_order(idle_row: Bits, targets: Bits, order: Order) -> Bits? {
  proved require has_no_repeats(order)
  claim if result is some(row) { is_aimed(row, idle_row, targets) }
  claim every rival: Bits {
    if follows(rival, idle_row, order, 0, targets) {
      result is some(row) and mixes(row, idle_row, rival)
    }
  }

  var row = idle_row, remaining = targets
  for at, pointer in order {
    invariant masks.covered(row) == masks.covered(idle_row)
    invariant addressed(row).xor(remaining) == addressed(idle_row).xor(targets)
    invariant spent(row) + remaining.count() == spent(idle_row) + targets.count()
    invariant every later in at..pointer_count {
      field(row, order[later]) == field(idle_row, order[later])
    }

    invariant every rival: Bits {
      if follows(rival, idle_row, order, 0, targets) {
        follows(rival, idle_row, order, at, remaining) and mixes(row, idle_row, rival)
      }
    }

    target = remaining.first() else break
    if is_in_use(field(row, pointer)) { return none }
    spec (earlier, left) = (row, remaining)
    set_field(edit row, pointer, pointing_at(target))
    remaining.flip(target)
    proof aiming_one(earlier, row, pointer, target, left)
    proof bits.flipping_counts(left, target)
    prove every rival: Bits {
      if aims_at(rival, idle_row, pointer, target) { field(rival, pointer) == pointing_at(target) }
    } by {
      one_way_to_point(field(rival, pointer), target)
    }
  }

  if not remaining.is_empty() { return none }
  prove remaining == bits.zeros and addressed(row).xor(remaining) == addressed(row)
  row
}

fn is_in_use(value: u64) -> Bool { value.count_ones() % 2 == 1 }

fn pointing_at(cell: Cell) -> u64 {
  claim is_in_use(result) and result & 0xff == cell and result <= all_nine

  address = u64(cell)
  if is_in_use(address) { address } else { address | 0x100 }
}

fn count(matches: fn(Pointer) -> Bool) -> Int {
  Int(matches(0)) + Int(matches(1)) + Int(matches(2))
}

fn offset(pointer: Pointer) -> Int { masks.masked_count % 64 + pointer * pointer_size }

fn field(row: Bits, pointer: Pointer) -> u64 { (row.words[3] >> offset(pointer)) & all_nine }

fn set_field(edit row: Bits, pointer: Pointer, value: u64) {
  require value <= all_nine
  claim masks.covered(row) == masks.covered(old row)
  claim every other in 0..pointer_count {
    field(row, other) == if other == pointer { value } else { field(old row, other) }
  }

  row.words[3] ^= (field(row, pointer) ^ value) << offset(pointer)
}
