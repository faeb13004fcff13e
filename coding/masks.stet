// The masks that a row can be written under, and the solver that finds one to fit its stuck cells.
//
// A 17-bit selector names a mask, and each cell of the mask is the parity of some of the selector's
// bits. So a stuck cell is one parity equation, and the XOR of two masks is another mask.

part proofs/masks, proofs/nearby, proofs/solver

import ../bits { Bits, Cell, Stuck }

// A mask covers cells 0..229, and the last 17 of those spell out its selector.
pub const masked_count = 229
pub const selector_size = 17
const selector_start = masked_count - selector_size

pub const masked_cells = Bits { words: [~u64(0), ~u64(0), ~u64(0), (1 << 37) - 1] }

// The generator of the even-weight BCH(255, 238) code. That code's distance is 6, so the equations
// of any five cells are independent, and have a solution whatever those cells are stuck at.
const polynomial = 0x3b1a5
pub const always_maskable = 5

// The mask of each selector that has a single bit.
const generators = make_generators()

// The masks of every value of the selector's low, middle and high bits. They take 5 KiB.
const low_masks = mask_table<64>(0)
const middle_masks = mask_table<64>(6)
const high_masks = mask_table<32>(12)

// The mask that a row's selector cells name.
pub fn named_by(row: Bits) -> Bits {
  selector = row.words[3] >> (selector_start % 64)
  low_masks[selector & 63]
    .xor(middle_masks[(selector >> 6) & 63])
    .xor(high_masks[(selector >> 12) & 31])
}

// The part of a row that masks cover.
pub spec fn covered(row: Bits) -> Bits { row.intersection(masked_cells) }

// Of all rows, only the masks name themselves.
pub spec fn is_mask(row: Bits) -> Bool {
  opaque
  named_by(row) == row
}

// Whether `row` is `plain` under some mask.
pub spec fn is_masked(row: Bits, plain: Bits) -> Bool {
  opaque
  is_mask(row.xor(plain))
}

type Toggles = [Bits; selector_size]
type Pivots = [Cell; selector_size]

// The result of solving the equations for a row's stuck cells.
pub data Solution {
  // The row under a mask that satisfies `rank` independent equations. If it breaks any of the
  // others, then no mask fits.
  row: Bits,
  rank: Int,

  // The first `rank` of these are masks that each flip one of those equations' cells, and leave the
  // others' alone.
  toggles: Toggles,

  // The first `rank` of these are those cells.
  pivots: ProofOnly<Pivots>,
} where 0 <= rank <= selector_size

// Masks `plain` so that it agrees with the stuck cells, by Gauss-Jordan elimination.
pub simd fn solve(plain: Bits, stuck: Stuck) -> Solution {
  claim result.solves(plain, stuck)

  proof selector_cells_are_pivots(stuck.cells)
  spec var pivots = selector_cells
  var row = plain, toggles = generators, rank = 0
  for next in 0..selector_size {
    invariant is_masked(row, plain)
    invariant every toggle in toggles { is_mask(toggle) }
    invariant fits_pivots(row, stuck, pivots, rank)

    // These two are why no mask is overlooked.
    invariant are_pivots(pivots, toggles, rank, next)
      and pivots_decide(stuck.cells, pivots, rank, next)

    pivot = toggles[next]
    proof dropping_a_pivot(stuck.cells, pivots, toggles, rank, next)
    cell = pivot.intersection(stuck.cells).first() else continue
    proof trading_a_pivot(stuck.cells, pivots, toggles, rank, next, cell)
    proof masking_again(row, plain, pivot)
    for edit toggle in toggles { toggle = with_cell(toggle, cell, false, pivot) }
    row = with_cell(row, cell, stuck.values.has(cell), pivot)

    // A mask that was skipped covers no stuck cell, so it can be overwritten.
    toggles[rank] = pivot
    spec pivots = with_pivot(pivots, rank, cell)
    rank += 1
  }

  Solution { row, rank, toggles, pivots: proof_only(pivots) }
}

// All that `nothing_is_overlooked` needs to know of a solution.
pub spec fn Solution.solves(self, plain: Bits, stuck: Stuck) -> Bool {
  is_masked(@row, plain)
    and (every toggle in @toggles { is_mask(toggle) })
    and are_pivots(@pivots, @toggles, @rank, selector_size)
    and pivots_decide(stuck.cells, @pivots, @rank, selector_size)
    and fits_pivots(@row, stuck, @pivots, @rank)
}

// Tries the row under every mask that breaks at most `limit` of the solved equations, and returns
// the first answer. Any other mask has more conflicts than that. For a limit of 3, that's at most
// 834 of the 131,072 masks.
pub fn Solution.find_nearby(self, limit: Int, attempt: fn(Bits) -> Bits?) -> Bits? {
  require 1 <= limit <= 3
  claim if result is not none {
    any row: Bits { @leads(@row, row, @rank, limit) and attempt(row) == result }
  }

  claim if result is none {
    every row: Bits {
      if @leads(@row, row, @rank, limit) { attempt(row) is none }
    }
  }

  if attempt(@row) is some(found) { return found }
  for first in 0..@rank {
    invariant every row: Bits {
      if @leads(@row, row, first, limit) { attempt(row) is none }
    }

    once = @row.xor(@toggles[first])
    proof toggling_first(self, @row, first, @rank, limit)
    prove @leads(once, once, first, limit - 1)
    if attempt(once) is some(found) { return found }
    if limit < 2 { continue }

    for second in 0..first {
      invariant every row: Bits {
        if @leads(once, row, second, limit - 1) { attempt(row) is none }
      }

      twice = once.xor(@toggles[second])
      proof toggling_first(self, once, second, first, limit - 1)
      prove @leads(twice, twice, second, limit - 2)
      if attempt(twice) is some(found) { return found }
      if limit < 3 { continue }

      for third in 0..second {
        invariant every row: Bits {
          if @leads(twice, row, third, limit - 2) { attempt(row) is none }
        }

        thrice = twice.xor(@toggles[third])
        proof toggling_first(self, twice, third, second, limit - 2)
        prove @leads(thrice, thrice, third, limit - 3)
        if attempt(thrice) is some(found) { return found }
      }
    }
  }

  none
}

// Whether at most `limit` of the first `count` toggles turn one row into the other.
pub spec fn Solution.leads(self, from: Bits, to: Bits, count: Int, limit: Int) -> Bool {
  require 0 <= count <= selector_size
  decreases count
  claim if from == to { result }

  if count == 0 or limit <= 0 { return from == to }
  @leads(from, to, count - 1, limit)
    or @leads(from.xor(@toggles[count - 1]), to, count - 1, limit - 1)
}

// Gives one of a row's cells a value, by XORing in a mask that has that cell if it must.
inline fn with_cell(row: Bits, cell: Cell, value: Bool, mask: Bits) -> Bits {
  claim result == row or result == row.xor(mask)
  claim if is_mask(row) and is_mask(mask) { is_mask(result) }
  claim every other in 0..bits.cells_per_row {
    result.holds(other) == (row.holds(other) != (row.holds(cell) != value and mask.holds(other)))
  }

  proof masks_combine(row, mask)
  proof bits.xor_by_cell(row, mask)
  xor_if(row.has(cell) != value, row, mask)
}

// This has no branch, since the solver's conditions are as good as random.
inline fn xor_if(condition: Bool, row: Bits, mask: Bits) -> Bits {
  claim result == if condition { row.xor(mask) } else { row }

  word = u64(0) -% u64(Int(condition))
  row.xor(mask.intersection(Bits { words: [word; 4] }))
}

// Counting around from the first selector cell, the equation of the nth cell is x^n modulo the
// polynomial. The first 17 powers are single bits, which is why a mask spells out its selector.
fn make_generators() -> [Bits; selector_size] {
  var masks = [bits.zeros; selector_size], equation = 1
  for n in 0..masked_count {
    for bit in 0..selector_size {
      if ((equation >> bit) & 1) == 1 { masks[bit].flip((selector_start + n) % masked_count) }
    }

    equation <<= 1
    if (equation >> selector_size) == 1 { equation ^= polynomial }
  }

  masks
}

fn mask_table<n>(first_bit: Int) -> [Bits; n] {
  var masks = [bits.zeros; n]
  for value in 1..n {
    masks[value] = masks[value & (value - 1)].xor(generators[first_bit + value.trailing_zeros()])
  }

  masks
}
