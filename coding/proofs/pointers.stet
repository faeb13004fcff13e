// Why pointers flip just the cells that they're aimed at.

part of pointers

spec fn address_in(value: u64) -> Bits {
  opaque
  if is_in_use(value) { bits.single(Int(value & 0xff)) } else { bits.zeros }
}

spec fn addressed_by_first(row: Bits, count: Int) -> Bits {
  require 0 <= count <= pointer_count

  if count == 0 { return bits.zeros }
  addressed_by_first(row, count - 1).xor(address_in(field(row, count - 1)))
}

// The cells that an odd number of a row's pointers are aimed at.
pub spec fn addressed(row: Bits) -> Bits {
  opaque
  bits.zeros
    .xor(address_in(field(row, 0)))
    .xor(address_in(field(row, 1)))
    .xor(address_in(field(row, 2)))
}

proof fn xors_cancel(a: Bits, b: Bits, cell: Bits, left: Bits) {
  spec empty = bits.zeros
  spec rest = left.xor(cell)

  claim empty.xor(cell).xor(a).xor(b).xor(rest) == empty.xor(empty).xor(a).xor(b).xor(left)
  claim empty.xor(a).xor(cell).xor(b).xor(rest) == empty.xor(a).xor(empty).xor(b).xor(left)
  claim empty.xor(a).xor(b).xor(cell).xor(rest) == empty.xor(a).xor(b).xor(empty).xor(left)
}

pub proof fn only_pointer_cells_matter(a: Bits, b: Bits) {
  require a.without(masks.masked_cells) == b.without(masks.masked_cells)
  claim flips(a) == flips(b) and spent(a) == spent(b)

  prove field(a, 0) == field(b, 0) and field(a, 1) == field(b, 1) and field(a, 2) == field(b, 2)
}

proof fn aiming_one(earlier: Bits, row: Bits, pointer: Pointer, target: Cell, left: Bits) {
  require not is_in_use(field(earlier, pointer))
  require every other in 0..pointer_count {
    field(row, other) == if other == pointer { pointing_at(target) } else { field(earlier, other) }
  }

  claim addressed(row).xor(left.xor(bits.single(target))) == addressed(earlier).xor(left)
  claim spent(row) == spent(earlier) + 1

  prove address_in(field(row, pointer)) == bits.single(target)
  prove address_in(field(earlier, pointer)) == bits.zeros

  (first, second, third) =
    (address_in(field(row, 0)), address_in(field(row, 1)), address_in(field(row, 2)))
  if pointer == 0 {
    xors_cancel(second, third, bits.single(target), left)
  } else {
    if pointer == 1 {
      xors_cancel(first, third, bits.single(target), left)
    } else {
      xors_cancel(first, second, bits.single(target), left)
    }
  }
}

// The row is the idle one, with one more pointer spent on each of the targets.
pub spec fn is_aimed(row: Bits, idle_row: Bits, targets: Bits) -> Bool {
  masks.covered(row) == masks.covered(idle_row)
    and addressed(row) == addressed(idle_row).xor(targets)
    and spent(row) == spent(idle_row) + targets.count()
}

pub proof fn all_can_rest(stuck: Stuck) {
  spec row = idle(stuck)

  require none_is_frozen(stuck)

  claim spent(row) == 0 and flips(row) == bits.zeros

  prove not is_in_use(field(row, 0))
    and not is_in_use(field(row, 1))
    and not is_in_use(field(row, 2))
  prove addressed(row) == bits.zeros
}
