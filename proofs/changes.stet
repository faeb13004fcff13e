// Why three changed cells never turn one entry into another.
//
// A row's syndrome is what its two checks add up to, and every entry's is the same. Each changed
// cell, even a pointer's, flips at most one cell of the repaired row, which XORs that cell's own
// syndrome into the row's. The syndromes of one, two or three different cells never cancel.

part of codec

// The build tests this `where`, so proofs can rely on it.
type CellSyndromes { of: [u64; masks.masked_count] }
  where every a in 0..masks.masked_count {
    of[a] == syndrome(bits.only(a)) and of[a] != 0 and every b in 0..a {
      of[a] != of[b] and every c in 0..b { of[a] ^ of[b] != of[c] }
    }
  }

fn make_syndromes() -> [u64; masks.masked_count] {
  var found = [u64(0); masks.masked_count]
  for cell in 0..masks.masked_count { found[cell] = syndrome(bits.only(cell)) }
  found
}

const cell_syndromes = CellSyndromes { of: make_syndromes() }

internal spec fn masked_cell(cell: Cell) -> Bits {
  opaque
  masks.covered(bits.single(cell))
}

spec fn CellSyndromes.at(self, cell: Cell) -> u64 {
  if cell < masks.masked_count { @of[cell] } else { 0 }
}

proof fn table_has_syndrome(known: CellSyndromes, cell: Cell) {
  claim syndrome(masked_cell(cell)) == known.at(cell)
  claim cell < masks.masked_count or masked_cell(cell) == bits.zeros

  unfold masked_cell(cell)
  if cell < masks.masked_count {
    prove masked_cell(cell) == bits.single(cell)
    prove bits.only(cell) == bits.single(cell)
  } else {
    prove masked_cell(cell) == bits.zeros
    prove syndrome(bits.zeros) == 0
  }
}

// If three cells' syndromes cancel, then one of them isn't masked, and the others make a pair.
spec fn pairs_off(a: Cell, b: Cell, c: Cell) -> Bool {
  a >= masks.masked_count and (b == c or min(b, c) >= masks.masked_count)
}

proof fn sorted_cells_never_cancel(known: CellSyndromes, a: Cell, b: Cell, c: Cell) {
  claim if a >= b >= c and known.at(a) ^ known.at(b) == known.at(c) { pairs_off(a, b, c) }
}

proof fn xors_commute(start: u64, a: u64, b: u64, c: u64) {
  require start ^ a ^ b ^ c == start
  claim a ^ b == c and b ^ a == c and a ^ c == b and c ^ a == b and b ^ c == a and c ^ b == a
}

proof fn a_pair_cancels(start: Bits, x: Bits, y: Bits, z: Bits) {
  require (x == bits.zeros and y == z)
    or (y == bits.zeros and x == z)
    or (z == bits.zeros and x == y)
  claim start.xor(x).xor(y).xor(z) == start
}

proof fn cells_never_cancel(known: CellSyndromes, start: Bits, a: Cell, b: Cell, c: Cell) {
  spec (x, y, z) = (masked_cell(a), masked_cell(b), masked_cell(c))

  require syndrome(start.xor(x).xor(y).xor(z)) == syndrome(start)

  claim start.xor(x).xor(y).xor(z) == start

  syndromes_add(start, x)
  syndromes_add(start.xor(x), y)
  syndromes_add(start.xor(x).xor(y), z)
  table_has_syndrome(known, a)
  table_has_syndrome(known, b)
  table_has_syndrome(known, c)
  xors_commute(syndrome(start), known.at(a), known.at(b), known.at(c))
  sorted_cells_never_cancel(known, a, b, c)
  sorted_cells_never_cancel(known, a, c, b)
  sorted_cells_never_cancel(known, b, a, c)
  sorted_cells_never_cancel(known, b, c, a)
  sorted_cells_never_cancel(known, c, a, b)
  sorted_cells_never_cancel(known, c, b, a)
  a_pair_cancels(start, x, y, z)
}

proof fn sums_add(a: u64, b: u64, c: u64, d: u64, w: u64, x: u64, y: u64, z: u64) {
  claim first_sum(a ^ w, b ^ x, c ^ y, d ^ z)
    == first_sum(a, b, c, d) ^ first_sum(w, x, y, z) by bits
  claim second_sum(a ^ w, b ^ x, c ^ y, d ^ z) == second_sum(a, b, c, d) ^ second_sum(w, x, y, z)

  second_checks_add(a, b, c, w, x, y)
}

proof fn second_checks_add(a: u64, b: u64, c: u64, w: u64, x: u64, y: u64) {
  claim second_check(a ^ w, b ^ x, c ^ y) == second_check(a, b, c) ^ second_check(w, x, y) by bits
}

proof fn halves_add(a: u64, b: u64, x: u64, y: u64) {
  require b < 16, y < 16
  claim a ^ x ^ ((b ^ y) << 16) == (a ^ (b << 16)) ^ (x ^ (y << 16)) by bits
}

proof fn plain_syndromes_add(one: Bits, other: Bits) {
  claim plain_syndrome(one.xor(other)) == plain_syndrome(one) ^ plain_syndrome(other)

  [a, b, c, d] = one.words
  [w, x, y, z] = other.words
  sums_add(a, b, c, d, w, x, y, z)
  halves_add(
    first_sum(a, b, c, d),
    second_sum(a, b, c, d),
    first_sum(w, x, y, z),
    second_sum(w, x, y, z),
  )
}

proof fn pairs_regroup(a: Bits, b: Bits, x: Bits, y: Bits) {
  claim a.xor(b).xor(x.xor(y)) == a.xor(x).xor(b.xor(y))
}

internal proof fn syndromes_add(a: Bits, b: Bits) {
  claim syndrome(a.xor(b)) == syndrome(a) ^ syndrome(b)

  masks.naming_is_linear(a, b)
  pairs_regroup(a, b, masks.named_by(a), masks.named_by(b))
  plain_syndromes_add(a.xor(masks.named_by(a)), b.xor(masks.named_by(b)))
}

proof fn covering_late(row: Bits, flips: Bits, mask: Bits) {
  spec (early, late) = (masks.covered(row.xor(flips)), row.xor(masks.covered(flips)))

  claim masks.selector_of(early) == masks.selector_of(late)
  claim masks.covered(early.xor(mask)) == masks.covered(late.xor(mask))
}

proof fn unpacking_checks_the_syndrome(plain: Bits) {
  claim if unpack(plain) is not none { plain_syndrome(plain) == check_total }
}

internal proof fn decoding_checks_the_syndrome(row: Bits) {
  spec repaired = pointers.repaired(row)
  spec plain = repaired.xor(masks.named_by(repaired))

  claim decode(row) == unpack(plain)
  claim if decode(row) is not none { syndrome(repaired) == check_total }

  flipped = row.xor(pointers.flips(row))
  unfold pointers.repaired(row)
  covering_late(row, pointers.addressed(row), masks.named_by(repaired))
  masks.only_the_selector_matters(repaired, flipped)
  unpacking_ignores_pointers(plain)
  unpacking_ignores_pointers(flipped.xor(masks.named_by(flipped)))
  unpacking_checks_the_syndrome(plain)
}

// The cell that a change to the first of these cells flips. With none, it's one that has no effect.
internal spec fn first_effect(row: Bits, changes: Bits) -> Cell {
  if changes.first() is some(cell) { pointers.effect(row, cell) } else { 255 }
}

internal proof fn xors_undo(row: Bits, changes: Bits, cell: Bits) {
  claim row.xor(changes.xor(cell)).xor(cell) == row.xor(changes)
  claim row.xor(row.xor(changes)) == changes and row.xor(bits.zeros) == row
}

internal proof fn undoing_one_change(row: Bits, changes: Bits) {
  spec rest = row.xor(changes.rest())

  claim pointers.repaired(row.xor(changes))
    == pointers.repaired(rest).xor(masked_cell(first_effect(rest, changes)))
  claim changes.rest().count() == max(changes.count() - 1, 0)

  bits.taking_the_first(changes)
  if changes.first() is some(cell) {
    pointers.one_change_flips_one_cell(rest, cell)
    xors_undo(row, changes, bits.single(cell))
  } else {
    prove masked_cell(255) == bits.zeros
    xors_undo(pointers.repaired(rest), changes, changes)
  }
}

proof fn close_entries_are_equal(row: Bits, changed: Bits) {
  require row.xor(changed).count() <= 3
  claim decode(row) is none or decode(changed) is none or decode(changed) == decode(row)

  three = row.xor(changed)
  two = three.rest()
  one = two.rest()
  undoing_one_change(row, three)
  undoing_one_change(row, two)
  undoing_one_change(row, one)
  bits.taking_the_first(one.rest())
  prove one.rest() == bits.zeros
  xors_undo(row, changed, changed)

  (a, b, c) =
    (first_effect(row, one), first_effect(row.xor(one), two), first_effect(row.xor(two), three))
  start = pointers.repaired(row)
  prove pointers.repaired(changed)
    == start.xor(masked_cell(a)).xor(masked_cell(b)).xor(masked_cell(c))
  decoding_checks_the_syndrome(row)
  decoding_checks_the_syndrome(changed)
  if decode(row) is not none and decode(changed) is not none {
    cells_never_cancel(cell_syndromes, start, a, b, c)
  }
}
