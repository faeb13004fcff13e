// Why elimination overlooks no mask.
//
// Each toggle that's in play has a pivot cell, which it flips and no other toggle does. The pivots
// start as the selector's cells, and each step trades one for a stuck cell, or drops it if its
// toggle covers none. Throughout, a mask that flips no pivot flips no stuck cell either.

part of masks

// The toggles from `rank` up to `next` have been dropped.
spec fn is_in_play(index: Int, rank: Int, next: Int) -> Bool { index < rank or index >= next }

spec fn are_pivots(pivots: Pivots, toggles: Toggles, rank: Int, next: Int) -> Bool {
  every one in 0..selector_size {
    every other in 0..selector_size {
      if is_in_play(one, rank, next) and is_in_play(other, rank, next) {
        toggles[one].holds(pivots[other]) == (one == other)
      }
    }
  }
}

spec fn misses_pivots(mask: Bits, pivots: Pivots, rank: Int, next: Int) -> Bool {
  opaque
  every index in 0..selector_size {
    if is_in_play(index, rank, next) { not mask.holds(pivots[index]) }
  }
}

spec fn misses(mask: Bits, cells: Bits) -> Bool {
  opaque
  mask.intersection(cells) == bits.zeros
}

spec fn pivots_decide(cells: Bits, pivots: Pivots, rank: Int, next: Int) -> Bool {
  opaque
  every mask: Bits {
    if is_mask(mask) and misses_pivots(mask, pivots, rank, next) { misses(mask, cells) }
  }
}

// The first `rank` pivots are stuck cells, and the row agrees with them.
spec fn fits_pivots(row: Bits, stuck: Stuck, pivots: Pivots, rank: Int) -> Bool {
  every index in 0..selector_size {
    if index < rank {
      stuck.cells.holds(pivots[index])
        and row.holds(pivots[index]) == stuck.values.holds(pivots[index])
    }
  }
}

const selector_cells: Pivots = [
  212, 213, 214, 215, 216, 217, 218, 219, 220, 221, 222, 223, 224, 225, 226, 227, 228,
]

proof fn selector_cells_are_pivots(cells: Bits) {
  claim are_pivots(selector_cells, generators, 0, 0)
  claim pivots_decide(cells, selector_cells, 0, 0)

  prove every one in 0..selector_size {
    every other in 0..selector_size {
      generators[one].holds(selector_cells[other]) == (one == other)
    }
  }

  prove every mask: Bits {
    if is_mask(mask) and misses_pivots(mask, selector_cells, 0, 0) { misses(mask, cells) }
  } by {
    blank_selector_names_zeros(mask)
  }
}

proof fn blank_selector_names_zeros(mask: Bits) {
  require is_mask(mask), misses_pivots(mask, selector_cells, 0, 0)
  claim mask == bits.zeros

  only_the_selector_matters(mask, bits.zeros)
}

proof fn misses_combine(mask: Bits, toggle: Bits, cells: Bits) {
  require misses(mask.xor(toggle), cells)
  claim mask.intersection(cells) == toggle.intersection(cells)
}

// A mask that flips no other pivot does to the stuck cells either nothing, or what this toggle
// does.
proof fn one_pivot_left(
  mask: Bits,
  cells: Bits,
  pivots: Pivots,
  toggles: Toggles,
  rank: Int,
  next: Int,
) {
  require 0 <= rank <= next < selector_size, is_mask(mask), is_mask(toggles[next])
  require are_pivots(pivots, toggles, rank, next), pivots_decide(cells, pivots, rank, next)
  require misses_pivots(mask, pivots, rank, next + 1)
  claim misses(mask, cells) or mask.intersection(cells) == toggles[next].intersection(cells)

  unfold pivots_decide(cells, pivots, rank, next)
  if mask.holds(pivots[next]) {
    masks_combine(mask, toggles[next])
    bits.xor_by_cell(mask, toggles[next])
    prove misses_pivots(mask.xor(toggles[next]), pivots, rank, next)
    misses_combine(mask, toggles[next], cells)
  }
}

proof fn dropping_a_pivot(cells: Bits, pivots: Pivots, toggles: Toggles, rank: Int, next: Int) {
  require 0 <= rank <= next < selector_size, is_mask(toggles[next])
  require are_pivots(pivots, toggles, rank, next), pivots_decide(cells, pivots, rank, next)
  claim if toggles[next].intersection(cells).is_empty() {
    pivots_decide(cells, pivots, rank, next + 1)
  }

  if not toggles[next].intersection(cells).is_empty() { return }
  prove every mask: Bits {
    if is_mask(mask) and misses_pivots(mask, pivots, rank, next + 1) { misses(mask, cells) }
  } by {
    one_pivot_left(mask, cells, pivots, toggles, rank, next)
  }
}

spec fn with_pivot(pivots: Pivots, rank: Int, cell: Cell) -> Pivots {
  require 0 <= rank < selector_size

  var changed = pivots
  changed[rank] = cell
  changed
}

proof fn trading_a_pivot(
  cells: Bits,
  pivots: Pivots,
  toggles: Toggles,
  rank: Int,
  next: Int,
  cell: Cell,
) {
  spec traded = with_pivot(pivots, rank, cell)

  require 0 <= rank <= next < selector_size, is_mask(toggles[next])
  require are_pivots(pivots, toggles, rank, next), pivots_decide(cells, pivots, rank, next)
  require toggles[next].intersection(cells).has(cell)

  claim toggles[next].holds(cell) and cells.holds(cell)
  claim pivots_decide(cells, traded, rank + 1, next + 1)

  bits.intersection_at(toggles[next], cells, cell)
  prove every mask: Bits {
    if is_mask(mask) and misses_pivots(mask, traded, rank + 1, next + 1) { misses(mask, cells) }
  } by {
    one_pivot_left(mask, cells, pivots, toggles, rank, next)
  }
}
