// Why a row can't become an entry while its flaw is left alone. No other cell affects the bit of
// the syndrome that's wrong, so by induction no set of them does.

part of planning

spec fn check_bit(row: Bits, bit: Int) -> u64 {
  require 0 <= bit < check_bits

  (syndrome(pointers.repaired(row)) >> bit) & 1
}

proof fn other_cells_leave_a_bit(known: CheckCells, row: Bits, changes: Bits, bit: Int) {
  require 0 <= bit < check_bits
  require every cell in 0..bits.cells_per_row {
    not (changes.holds(cell) and known.of[bit].holds(cell))
  }

  claim check_bit(row.xor(changes), bit) == check_bit(row, bit)
  decreases changes.count()

  bits.taking_the_first(changes)
  if changes.first() is some(cell) {
    rest = row.xor(changes.rest())
    other_cells_leave_a_bit(known, row, changes.rest(), bit)
    codec.undoing_one_change(row, changes)
    prove not known.of[bit].has(cell) and not can_flip(cell, bit)
    prove codec.first_effect(rest, changes) == cell
    a_masked_cell_is_itself(cell)
    codec.syndromes_add(pointers.repaired(rest), codec.masked_cell(cell))
    a_clear_bit_adds_nothing(
      syndrome(pointers.repaired(rest)),
      syndrome(codec.masked_cell(cell)),
      bit,
    )
  } else {
    prove changes == bits.zeros
    codec.xors_undo(row, changes, changes)
  }
}

proof fn a_masked_cell_is_itself(cell: Cell) {
  require cell < masks.masked_count
  claim codec.masked_cell(cell) == bits.only(cell)
}

proof fn a_clear_bit_adds_nothing(sum: u64, added: u64, bit: Int) {
  require 0 <= bit < check_bits, ((added >> bit) & 1) != 1
  claim ((sum ^ added) >> bit) & 1 == (sum >> bit) & 1 by bits
}

proof fn the_lowest_difference(a: u64, b: u64, bit: Int) {
  require a != b, bit == (a ^ b).trailing_zeros()
  claim (a >> bit) & 1 != (b >> bit) & 1 by bits
}

proof fn repairing(row: Bits, addressed: Bits) {
  claim masks.covered(row.xor(masks.covered(addressed))) == masks.covered(row.xor(addressed))
}

proof fn a_failing_bit_stays_so(known: CheckCells, row: Bits, bit: Int) {
  spec sum = syndrome(masks.covered(row.xor(pointers.flips(row))))

  require sum != check_total, bit == (sum ^ check_total).trailing_zeros(), bit < check_bits

  claim every changes: Bits { decode(row.xor(changes.without(known.of[bit]))) is none } by {
    repairing(row, pointers.addressed(row))
    unfold pointers.repaired(row)
    the_lowest_difference(sum, check_total, bit)
    other_cells_leave_a_bit(known, row, changes.without(known.of[bit]), bit)
    codec.decoding_checks_the_syndrome(row.xor(changes.without(known.of[bit])))
  }
}

proof fn cuts_keep_the_flaw(held: Bits, changes: Bits, kept: Bits) {
  claim every changed: Bits {
    held.xor(held.xor(changes.without(kept))).intersection(changed)
      == changes.intersection(changed).without(kept)
  } by {
    codec.xors_undo(held, changes.without(kept), kept)
    narrowing_commutes(changes, kept, changed)
  }
}

proof fn narrowing_commutes(set: Bits, kept: Bits, changed: Bits) {
  claim set.without(kept).intersection(changed) == set.intersection(changed).without(kept)
}

proof fn one_cell_changes_or_not(held: Bits, cell: Cell) {
  spec next = held.xor(bits.single(cell))

  claim every changed: Bits {
    left = held.xor(held.xor(next).intersection(changed))
    left == held or left == next
  }
}

proof fn an_entry_has_no_flaw(row: Bits) {
  claim if decode(row) is not none {
    syndrome(masks.covered(row.xor(pointers.flips(row)))) == check_total
  }

  repairing(row, pointers.addressed(row))
  codec.decoding_checks_the_syndrome(row)
}

proof fn changing_one_cell(held: Bits, cell: Cell, goal: Entry?) {
  spec next = held.xor(bits.single(cell))

  claim bits.only(cell) == bits.single(cell)
    and held.xor(next) == bits.single(cell)
    and next != held
  claim if decode(next) is none or decode(next) == goal or decode(next) == decode(held) {
    is_safe_step(held, next, goal)
  } else {
    completes_another(held, cell, goal)
  }

  one_cell_changes_or_not(held, cell)
}

proof fn changing_many_cells(held: Bits, changes: Bits, goal: Entry?) {
  spec many = changes.without(flaw(held))

  claim if not many.is_empty() {
    is_safe_step(held, held.xor(many), goal)
      and held.xor(held.xor(many)).is_within(changes)
      and held.xor(many) != held
  }

  cuts_keep_the_flaw(held, changes, flaw(held))
  codec.xors_undo(held, many, many)
  prove many.is_within(changes)
}

proof fn staying_is_safe(held: Bits, changes: Bits, goal: Entry?) {
  claim is_safe_step(held, held, goal) and held.xor(held).is_within(changes)
  claim every some_cells: Bits {
    if some_cells.is_within(changes.without(masks.masked_cells)) { some_cells.is_within(changes) }
  }

  prove every changed: Bits { held.xor(held.xor(held).intersection(changed)) == held }
}
