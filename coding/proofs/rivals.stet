// Why `aim` succeeds whenever some other row, a rival, has pointers aimed at the same targets.

part of pointers

spec fn field_fits(row: Bits, stuck: Stuck, pointer: Pointer) -> Bool {
  (field(row, pointer) ^ field(stuck.values, pointer)) & field(stuck.cells, pointer) == 0
}

proof fn fitting_by_field(row: Bits, stuck: Stuck) {
  claim fit(row, stuck)
    == (field_fits(row, stuck, 0)
      and field_fits(row, stuck, 1)
      and field_fits(row, stuck, 2)) by bits
}

// Each of the row's pointers is as it is in `a` or in `b`.
spec fn mixes(row: Bits, a: Bits, b: Bits) -> Bool {
  every pointer in 0..pointer_count {
    field(row, pointer) == field(a, pointer) or field(row, pointer) == field(b, pointer)
  }
}

proof fn mixtures_fit(row: Bits, a: Bits, b: Bits, stuck: Stuck) {
  claim if mixes(row, a, b) and fit(a, stuck) and fit(b, stuck) { fit(row, stuck) }

  // Each pointer fits or doesn't, whatever the others hold.
  fitting_by_field(row, stuck)
  fitting_by_field(a, stuck)
  fitting_by_field(b, stuck)
}

// The rival has all the pointers that are in use even in the idle row.
spec fn keeps_forced(rival: Bits, idle_row: Bits) -> Bool {
  every pointer in 0..pointer_count {
    if is_in_use(field(idle_row, pointer)) { field(rival, pointer) == field(idle_row, pointer) }
  }
}

proof fn rivals_keep_forced(rival: Bits, stuck: Stuck) {
  require fit(rival, stuck)
  claim keeps_forced(rival, idle(stuck))

  fitting_by_field(rival, stuck)
  prove every pointer in 0..pointer_count {
    if is_in_use(field(idle(stuck), pointer)) {
      field(rival, pointer) == field(idle(stuck), pointer)
    }
  }
}

// The pointer is free in the idle row, and the rival aims it at the cell.
spec fn aims_at(rival: Bits, idle_row: Bits, pointer: Pointer, cell: Cell) -> Bool {
  not is_in_use(field(idle_row, pointer))
    and is_in_use(field(rival, pointer))
    and field(rival, pointer) & 0xff == cell
}

spec fn reaches(rival: Bits, idle_row: Bits, cell: Cell) -> Bool {
  aims_at(rival, idle_row, 0, cell)
    or aims_at(rival, idle_row, 1, cell)
    or aims_at(rival, idle_row, 2, cell)
}

proof fn one_way_to_point(value: u64, cell: Cell) {
  claim if value <= all_nine and is_in_use(value) and value & 0xff == cell {
    value == pointing_at(cell)
  }
}

proof fn address_at(value: u64, cell: Cell) {
  claim address_in(value).holds(cell) == (is_in_use(value) and value & 0xff == cell)

  bits.single_at(Int(value & 0xff), cell)
}

proof fn addressed_at(row: Bits, cell: Cell) {
  spec (a, b, c) = (field(row, 0), field(row, 1), field(row, 2))

  claim addressed(row).holds(cell)
    == (((is_in_use(a) and a & 0xff == cell) != (is_in_use(b) and b & 0xff == cell))
      != (is_in_use(c) and c & 0xff == cell))

  unfold addressed(row)

  // Each pointer flips just the cell at its address.
  address_at(a, cell)
  address_at(b, cell)
  address_at(c, cell)
  bits.xor_at(bits.zeros, address_in(a), cell)
}

// From its `at`th on, the order's pointers are those that the rival aims at the targets, lowest
// first.
spec fn follows(rival: Bits, idle_row: Bits, order: Order, at: Int, targets: Bits) -> Bool {
  require 0 <= at <= pointer_count
  decreases pointer_count - at

  target = targets.first() else return true
  at < pointer_count
    and aims_at(rival, idle_row, order[at], target)
    and follows(rival, idle_row, order, at + 1, targets.xor(bits.single(target)))
}

spec fn has_no_repeats(order: Order) -> Bool {
  order[0] != order[1] and order[0] != order[2] and order[1] != order[2]
}

spec fn no_rival_follows(order: Order, idle_row: Bits, targets: Bits, stuck: Stuck) -> Bool {
  opaque
  every rival: Bits {
    not (fit(rival, stuck) and follows(rival, idle_row, order, 0, targets))
  }
}

proof fn misfit_has_no_rival(order: Order, idle_row: Bits, targets: Bits, stuck: Stuck) {
  require has_no_repeats(order)
  claim (aim_in_order(idle_row, targets, order) is some(row) and fit(row, stuck))
    or not fit(idle_row, stuck)
    or no_rival_follows(order, idle_row, targets, stuck)

  if aim_in_order(idle_row, targets, order) is some(row) and fit(idle_row, stuck) {
    prove every rival: Bits {
      if fit(rival, stuck) and follows(rival, idle_row, order, 0, targets) { fit(row, stuck) }
    } by {
      mixtures_fit(row, idle_row, rival, stuck)
    }
  }
}

proof fn some_order_follows(rival: Bits, idle_row: Bits, targets: Bits) {
  require every cell in 0..bits.cells_per_row {
    if targets.holds(cell) { reaches(rival, idle_row, cell) }
  }

  require keeps_forced(rival, idle_row)
  claim any order in orders { follows(rival, idle_row, order, 0, targets) }
  claim targets.count() <= spent(rival) - spent(idle_row)

  (second, third) = (targets.rest(), targets.rest().rest())
  bits.taking_the_first(targets)
  bits.taking_the_first(second)
  bits.taking_the_first(third)
  bits.taking_the_first(third.rest())
  prove third.rest().first() is none
  prove every order in orders {
    if serves(rival, idle_row, order[0], targets)
        and serves(rival, idle_row, order[1], second)
        and serves(rival, idle_row, order[2], third) {
      follows(rival, idle_row, order, 0, targets)
    }
  }

  prove serves(rival, idle_row, 0, targets)
    or serves(rival, idle_row, 1, targets)
    or serves(rival, idle_row, 2, targets)
  prove serves(rival, idle_row, 0, second)
    or serves(rival, idle_row, 1, second)
    or serves(rival, idle_row, 2, second)
  prove serves(rival, idle_row, 0, third)
    or serves(rival, idle_row, 1, third)
    or serves(rival, idle_row, 2, third)
  one = if serves(rival, idle_row, 0, targets) {
    0
  } else if serves(rival, idle_row, 1, targets) {
    1
  } else {
    2
  }

  two = if one != 0 and serves(rival, idle_row, 0, second) {
    0
  } else if one == 2 or (one == 0 and serves(rival, idle_row, 1, second)) {
    1
  } else {
    2
  }

  prove serves(rival, idle_row, one, targets)
  prove serves(rival, idle_row, two, second)
  prove serves(rival, idle_row, 3 - one - two, third)
  every_order_is_listed(one, two)
}

proof fn every_order_is_listed(one: Pointer, two: Pointer) {
  require one != two
  claim any order in orders {
    order[0] == one and order[1] == two and order[2] == 3 - one - two
  }
}

// The rival aims the pointer at the first of the targets, if there are any.
spec fn serves(rival: Bits, idle_row: Bits, pointer: Pointer, targets: Bits) -> Bool {
  if targets.first() is some(target) { aims_at(rival, idle_row, pointer, target) } else { true }
}

pub proof fn aiming_as_a_rival_does(rival: Bits, stuck: Stuck, among: Bits) {
  spec targets = addressed(rival).xor(addressed(idle(stuck))).intersection(among)

  require fit(rival, stuck)

  claim aim(idle(stuck), targets, stuck) is not none
  claim targets.count() <= spent(rival) - spent(idle(stuck))

  idle_row = idle(stuck)
  rivals_keep_forced(rival, stuck)
  prove every cell in 0..bits.cells_per_row {
    if targets.holds(cell) { reaches(rival, idle_row, cell) }
  } by {
    bits.intersection_at(addressed(rival).xor(addressed(idle_row)), among, cell)
    bits.xor_at(addressed(rival), addressed(idle_row), cell)
    addressed_at(rival, cell)
    addressed_at(idle_row, cell)
  }

  some_order_follows(rival, idle_row, targets)
}
