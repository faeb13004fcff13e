// What the operations on whole rows do to each cell.

part of bits

pub proof fn xor_by_cell(a: Bits, b: Bits) {
  claim every cell in 0..cells_per_row { a.xor(b).holds(cell) == (a.holds(cell) != b.holds(cell)) }
}

pub proof fn xor_at(a: Bits, b: Bits, cell: Cell) {
  claim a.xor(b).holds(cell) == (a.holds(cell) != b.holds(cell))
}

pub proof fn intersection_at(a: Bits, b: Bits, cell: Cell) {
  claim a.intersection(b).holds(cell) == (a.holds(cell) and b.holds(cell))
}

pub proof fn single_at(cell: Cell, other: Cell) {
  claim single(cell).holds(other) == (cell == other)
}

pub proof fn flipping_counts(row: Bits, cell: Cell) {
  claim row.xor(single(cell)).count() == row.count() + if row.holds(cell) { -1 } else { 1 }

  flipping_counts_in_word(row.words[cell / 64], cell % 64)
}

proof fn flipping_counts_in_word(word: u64, bit: Int) {
  require 0 <= bit < 64
  claim (word ^ (u64(1) <<% bit)).count_ones()
    == word.count_ones() + if has_bit(word, bit) { -1 } else { 1 }
}

pub proof fn conflict_at(stuck: Stuck, row: Bits, cell: Cell) {
  claim stuck.conflicts(row).holds(cell)
    == (stuck.cells.holds(cell) and row.holds(cell) != stuck.values.holds(cell))

  xor_at(row, stuck.values, cell)
  intersection_at(row.xor(stuck.values), stuck.cells, cell)
}

// A set of cells without its first.
pub spec fn Bits.rest(self) -> Bits {
  if @first() is some(cell) { @xor(single(cell)) } else { self }
}

pub proof fn taking_the_first(set: Bits) {
  claim set.count() == if set.first() is none { 0 } else { set.rest().count() + 1 }
  claim every cell in 0..cells_per_row {
    set.rest().holds(cell) == (set.holds(cell) and set.first() != cell)
  } by {
    if set.first() is some(first) {
      xor_at(set, single(first), cell)
      single_at(first, cell)
    }
  }

  if set.first() is some(first) { flipping_counts(set, first) } else { prove set == zeros }
}

// Every cell of one set is in the other.
pub spec fn Bits.is_within(self, other: Bits) -> Bool {
  opaque
  @without(other) == zeros
}

// A number that gets smaller whenever a set loses a cell.
pub spec fn Bits.weight(self) -> Int { @words[0] + @words[1] + @words[2] + @words[3] }

pub proof fn a_difference_has_weight(a: Bits, b: Bits) {
  require a != b
  claim a.xor(b).weight() > 0

  prove every at in 0..4 { a.words[at] == b.words[at] or a.xor(b).words[at] > 0 }
}

pub proof fn the_first_is_within(set: Bits, other: Bits) {
  require set.is_within(other)
  claim if set.first() is some(cell) {
    single(cell).is_within(other) and set.rest().is_within(other)
  }

  if set.first() is some(cell) {
    a_cell_is_within(set, cell)
    within_in_turn(single(cell), set, other)
  }
}

proof fn a_cell_is_within(set: Bits, cell: Cell) {
  require set.holds(cell)
  claim single(cell).is_within(set) and set.xor(single(cell)).is_within(set)
}

proof fn within_in_turn(inner: Bits, middle: Bits, outer: Bits) {
  require inner.is_within(middle), middle.is_within(outer)
  claim inner.is_within(outer)
}
