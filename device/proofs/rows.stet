// Why learning stuck cells from read-backs does as well as knowing them all.

part of rows

pub spec fn takes_at_least(pointers: Int, entry: Entry, truth: Stuck) -> Bool {
  opaque
  every row: Bits {
    if codec.is_encoding(row, entry, truth) { codec.pointers_spent(row) >= pointers }
  }
}

spec fn is_part_of(known: Stuck, truth: Stuck) -> Bool {
  opaque
  known.cells.without(truth.cells) == bits.zeros and known.conflicts(truth.values) == bits.zeros
}

// The cells in which two rows differ say all that there is to know of the second.
proof fn differences_tell_all(wanted: Bits) {
  claim every found: Bits {
    found.xor(wanted).is_empty() == (found == wanted) and wanted.xor(found.xor(wanted)) == found
  }

  claim every wrong: Bits {
    wanted.xor(wrong).xor(wanted) == wrong and (wanted.xor(wrong) == wanted) == wrong.is_empty()
  }
}

proof fn fitting_a_part(row: Bits, known: Stuck, truth: Stuck) {
  require is_part_of(known, truth), truth.conflicts(row).is_empty()
  claim known.conflicts(row).is_empty()

  prove truth.conflicts(row) == bits.zeros
  prove known.conflicts(row) == bits.zeros
}

proof fn knowing_less_costs_nothing(entry: Entry, known: Stuck) {
  spec pointers = if codec.encode(entry, known) is some(row) {
    codec.pointers_spent(row)
  } else {
    pointer_count + 1
  }

  claim every truth: Stuck {
    if is_part_of(known, truth) { takes_at_least(pointers, entry, truth) }
  } by {
    prove every rival: Bits {
      if codec.is_encoding(rival, entry, truth) { codec.is_encoding(rival, entry, known) }
    } by {
      fitting_a_part(rival, known, truth)
    }
  }
}

// A row that allows for the known cells can only go wrong at another.
proof fn stuck_cells_stay_stuck(entry: Entry, known: Stuck, wanted: Bits, found: Bits) {
  require codec.is_encoding(wanted, entry, known), found != wanted
  claim every truth: Stuck {
    if is_part_of(known, truth) and is_explained(truth, wanted, found) {
      not found.xor(wanted).without(known.cells).is_empty()
    }
  } by {
    no_known_cell_is_wrong(known, truth, wanted, found)
  }
}

proof fn no_known_cell_is_wrong(known: Stuck, truth: Stuck, wanted: Bits, found: Bits) {
  require is_part_of(known, truth),
    is_explained(truth, wanted, found),
    known.conflicts(wanted).is_empty()
  require found.xor(wanted).without(known.cells).is_empty()
  claim found == wanted

  unfold is_part_of(known, truth)
  prove known.conflicts(wanted) == bits.zeros
  wrong = found.xor(wanted)
  prove wrong.without(known.cells) == bits.zeros
  prove known.cells.intersection(truth.conflicts(wanted)) == bits.zeros
  inside_both(wrong, known.cells, truth.conflicts(wanted))
}

proof fn inside_both(set: Bits, a: Bits, b: Bits) {
  require set.without(a) == bits.zeros,
    set.without(b) == bits.zeros,
    a.intersection(b) == bits.zeros
  claim set == bits.zeros
}

proof fn learning_the_truth(known: Stuck, more: Stuck, wanted: Bits, found: Bits) {
  spec wrong = found.xor(wanted)

  require more.cells == known.cells.union(wrong)
  require more.values == known.values.without(wrong).union(found.intersection(wrong))

  claim every truth: Stuck {
    if is_part_of(known, truth) and is_explained(truth, wanted, found) { is_part_of(more, truth) }
  } by {
    unfold is_part_of(known, truth)
    unfold is_explained(truth, wanted, found)
    prove more.cells.without(truth.cells) == bits.zeros
    prove more.conflicts(truth.values) == bits.zeros
  }
}
