// Why pointers flip just the cells that they're aimed at.

part of pointers

spec fn address_in(value: u64) -> Bits {
  opaque
  if is_in_use(value) { bits.single(Int(value & 0xff)) } else { bits.zeros }
}

spec fn addressed_by_first(row: Bits, count: Int) -> Bits {
  require 0 <= count <= pointer_count

  if count == 0 { return bits.zeros }
  addressed_by_first(row, count - 1).xor(address_in(field(row, count - 1)))
}

// The cells that an odd number of a row's pointers are aimed at.
pub spec fn addressed(row: Bits) -> Bits {
  opaque
  bits.zeros
    .xor(address_in(field(row, 0)))
    .xor(address_in(field(row, 1)))
    .xor(address_in(field(row, 2)))
}

proof fn xors_cancel(a: Bits, b: Bits, cell: Bits, left: Bits) {
  spec empty = bits.zeros
  spec rest = left.xor(cell)

  claim empty.xor(cell).xor(a).xor(b).xor(rest) == empty.xor(empty).xor(a).xor(b).xor(left)
  claim empty.xor(a).xor(cell).xor(b).xor(rest) == empty.xor(a).xor(empty).xor(b).xor(left)
  claim empty.xor(a).xor(b).xor(cell).xor(rest) == empty.xor(a).xor(b).xor(empty).xor(left)
}

pub proof fn only_pointer_cells_matter(a: Bits, b: Bits) {
  require a.without(masks.masked_cells) == b.without(masks.masked_cells)
  claim flips(a) == flips(b) and spent(a) == spent(b)

  prove field(a, 0) == field(b, 0) and field(a, 1) == field(b, 1) and field(a, 2) == field(b, 2)
}

proof fn aiming_one(earlier: Bits, row: Bits, pointer: Pointer, target: Cell, left: Bits) {
  require not is_in_use(field(earlier, pointer))
  require every other in 0..pointer_count {
    field(row, other) == if other == pointer { pointing_at(target) } else { field(earlier, other) }
  }

  claim addressed(row).xor(left.xor(bits.single(target))) == addressed(earlier).xor(left)
  claim spent(row) == spent(earlier) + 1

  prove address_in(field(row, pointer)) == bits.single(target)
  prove address_in(field(earlier, pointer)) == bits.zeros

  (first, second, third) =
    (address_in(field(row, 0)), address_in(field(row, 1)), address_in(field(row, 2)))
  if pointer == 0 {
    xors_cancel(second, third, bits.single(target), left)
  } else {
    if pointer == 1 {
      xors_cancel(first, third, bits.single(target), left)
    } else {
      xors_cancel(first, second, bits.single(target), left)
    }
  }
}

// The row is the idle one, with one more pointer spent on each of the targets.
pub spec fn is_aimed(row: Bits, idle_row: Bits, targets: Bits) -> Bool {
  masks.covered(row) == masks.covered(idle_row)
    and addressed(row) == addressed(idle_row).xor(targets)
    and spent(row) == spent(idle_row) + targets.count()
}

pub proof fn all_can_rest(stuck: Stuck) {
  spec row = idle(stuck)

  require none_is_frozen(stuck)

  claim spent(row) == 0 and flips(row) == bits.zeros

  prove not is_in_use(field(row, 0))
    and not is_in_use(field(row, 1))
    and not is_in_use(field(row, 2))
  prove addressed(row) == bits.zeros
}

// A row, once its pointers have flipped their cells.
pub spec fn repaired(row: Bits) -> Bits {
  opaque
  masks.covered(row.xor(addressed(row)))
}

// The one cell of the repaired row that flips when this cell changes. Changing a pointer's cell
// puts that pointer in use or out of use, so it's the cell at the address that it has while it's in
// use.
pub spec fn effect(row: Bits, cell: Cell) -> Cell {
  opaque
  if cell < masks.masked_count { return cell }
  pointer = (cell - masks.masked_count) / pointer_size
  (before, after) = (field(row, pointer), field(row.xor(bits.single(cell)), pointer))
  Int((if is_in_use(before) { before } else { after }) & 0xff)
}

pub proof fn one_change_flips_one_cell(row: Bits, cell: Cell) {
  spec changed = row.xor(bits.single(cell))

  claim repaired(changed) == repaired(row).xor(masks.covered(bits.single(effect(row, cell))))

  changing_a_field(row, cell, 0)
  changing_a_field(row, cell, 1)
  changing_a_field(row, cell, 2)
  if cell < masks.masked_count {
    flips_commute(row, bits.single(cell), addressed(row))
  } else {
    prove masks.covered(bits.single(cell)) == bits.zeros
    flipped = bits.single(effect(row, cell))
    pointer = (cell - masks.masked_count) / pointer_size
    (before, after) = (field(row, pointer), field(changed, pointer))
    switching_a_pointer(before, after, effect(row, cell))
    one_term_changes(
      address_in(field(row, 0)),
      address_in(field(row, 1)),
      address_in(field(row, 2)),
      flipped,
    )
    only_the_flip_is_covered(row, bits.single(cell), addressed(row), flipped)
  }
}

proof fn switching_a_pointer(before: u64, after: u64, cell: Cell) {
  require is_in_use(before) != is_in_use(after)
  require cell == Int((if is_in_use(before) { before } else { after }) & 0xff)
  claim address_in(after) == address_in(before).xor(bits.single(cell))

  if is_in_use(before) {
    prove address_in(before) == bits.single(cell) and address_in(after) == bits.zeros
  }
}

proof fn flips_commute(row: Bits, cell: Bits, flips: Bits) {
  claim masks.covered(row.xor(cell).xor(flips))
    == masks.covered(row.xor(flips)).xor(masks.covered(cell))
}

proof fn only_the_flip_is_covered(row: Bits, cell: Bits, flips: Bits, flipped: Bits) {
  require masks.covered(cell) == bits.zeros
  claim masks.covered(row.xor(cell).xor(flips.xor(flipped)))
    == masks.covered(row.xor(flips)).xor(masks.covered(flipped))
}

proof fn one_term_changes(a: Bits, b: Bits, c: Bits, change: Bits) {
  spec empty = bits.zeros
  spec total = empty.xor(a).xor(b).xor(c).xor(change)

  claim empty.xor(a.xor(change)).xor(b).xor(c) == total
  claim empty.xor(a).xor(b.xor(change)).xor(c) == total
  claim empty.xor(a).xor(b).xor(c.xor(change)) == total
}

proof fn changing_a_field(row: Bits, cell: Cell, pointer: Pointer) {
  spec (before, after) = (field(row, pointer), field(row.xor(bits.single(cell)), pointer))
  spec start = masks.masked_count + pointer * pointer_size

  claim if start <= cell < start + pointer_size {
    is_in_use(after) != is_in_use(before)
  } else {
    after == before
  }
}
