import random
import ./helpers { fail_cell, filled, first_cells, freeze, random_record, stick }
import ./plain
import ./simulated { Chip }
import ./test/rig { Rig }

// Sticks the first 64 cells at 0, which leaves room for a record of zeros and few others.
fn wear_out(edit chip: Chip, row: u32) { stick(edit chip, row, first_cells(64), bits.zeros) }

test "slots start as zeros, and keep what's written" with Cells = Chip.new(4) {
  var store = Store.format(3)
  expect store.write(1, filled(7)) == Receipt { row: 1, pointers_spent: 0, rows_retired: 0 }
  expect store.read(0) == filled(0) and store.read(1) == filled(7)
  expect store.slot_count() == 3 and store.spares_left() == 1
}

test "slots and counts that are out of range are refused" with Cells = Chip.new(4) {
  expect Store.format(5) fails :too_few_rows
  expect Store.open(5) fails :too_few_rows
  expect Cells.write never called

  var store = Store.format(3)
  slot = each(-1, 3, Int.max_value())
  expect store.read(slot) fails :no_such_slot
  expect store.write(slot, filled(1)) fails :no_such_slot
}

test "memory that was never formatted has no records" with Cells = Chip.new(2) {
  expect Store.open(1).read(0) fails :damaged
}

test "a read takes one row and writes nothing" with Cells = Chip.new(2) {
  store = Store.format(2)
  (reads, writes) = (Cells.read.calls.size, Cells.write.calls.size)
  _ = store.read(1)
  expect Cells.read.calls.size == reads + 1 and Cells.write.calls.size == writes
}

test "a slot moves past every row that can't hold its record" {
  var rig = Rig.new(Chip.new(5), 2)
  for row in [u32(0), 2] { wear_out(edit rig.chip, row) }

  expect rig.restarted().write(0, filled(0x5a))
    == Receipt { row: 3, pointers_spent: 0, rows_retired: 2 }
  expect marks.is_marked_retired(rig.chip.peek(0)) and marks.is_marked_retired(rig.chip.peek(2))
  expect rig.restarted().read(0) == filled(0x5a) and rig.restarted().read(1) == filled(0)

  // The old row could hold zeros, but it's retired.
  expect rig.restarted().write(0, filled(0)).row == 3
}

test "an old record that's frozen in a retired row never comes back" {
  var rig = Rig.new(Chip.new(4), 1)
  for row in u32(0)..3 {
    freeze(edit rig.chip, row)
    expect rig.restarted().write(0, filled(u8(row + 1))).row == row + 1
    expect rig.restarted().read(0) == filled(u8(row + 1))
  }
}

test "rows that are dead from the start are skipped" {
  var chip = Chip.new(4)
  for row in [u32(0), 2] {
    stick(edit chip, row, bits.ones, each(bits.zeros, bits.ones, marks.retired_mark))
  }

  var rig = Rig.new(chip, 2)
  expect rig.restarted().write(0, filled(9)).row == 3 and rig.restarted().read(0) == filled(9)
}

test "a write that no row can hold leaves the old record" {
  var chip = Chip.new(2)
  for row in u32(0)..2 { wear_out(edit chip, row) }
  var rig = Rig.new(chip, 1)

  expect rig.restarted().write(0, filled(0x5a)) fails :no_room
  expect rig.restarted().read(0) == filled(0)
  expect rig.restarted().spares_left() == 0
  expect rig.restarted().write(0, filled(0)).row == 0
}

test "so does one that had erased it, to move to a spare" {
  var rig = Rig.new(Chip.new(8))
  _ = rig.write(0, filled(1))
  freeze(edit rig.chip, 0, first_cells(229))
  for row in [u32(6), 7] { freeze(edit rig.chip, row) }

  expect rig.write(0, filled(2)) fails :no_room
  expect rig.spares_left() == 0
  expect rig.read(0) == filled(1) and rig.restarted().read(0) == filled(1)
}

test "a record that's lost to the cells that its own write wore out is reported" {
  var chip = Chip.wearing(1, 1, 1, seed: 0), rng = random.new(1)
  with Cells = edit chip {
    var store = Store.format(1)

    // Formatting used up the check's cells, and each attempt to mask them uses up many more.
    expect store.write(0, random_record(edit rng)) fails :record_lost
    expect store.read(0) fails :damaged
  }
}

test "a record that a failing cell has damaged is reported, and can be written again" {
  var rig = Rig.new(Chip.new(2), 1)
  rig.chip.stick(0, 40, true)
  expect rig.restarted().read(0) fails :damaged
  expect rig.restarted().write(0, filled(0))
    == Receipt { row: 0, pointers_spent: 0, rows_retired: 0 }
  expect rig.restarted().read(0) == filled(0)
}

test "a row that holds another slot's entry isn't read as this one" {
  var rig = Rig.new(Chip.new(2), 2)
  stick(edit rig.chip, 0, bits.ones, rig.chip.peek(1))
  expect rig.restarted().read(0) fails :damaged
}

test "a spare that freezes with another slot's entry can't outrank that slot's next write" {
  var rig = Rig.new(Chip.new(5), 2)
  freeze(edit rig.chip, 0)
  stick(
    edit rig.chip,
    2,
    bits.ones,
    plain.row_for(Entry { slot: 1, record: filled(66) }, bits.zeros),
  )
  expect rig.write(0, filled(1)).row == 3
  expect rig.write(1, filled(2)).row == 4
  expect rig.write(1, filled(3)).row == 4

  expect rig.restarted().read(0) == filled(1) and rig.restarted().read(1) == filled(3)
}

// Cells 0, 4, 16 and 20 cancel out in both checks, so changing all four goes unnoticed.
test "a second failure can't bring back a damaged spare's old record" {
  var rig = Rig.new(Chip.new(4), 2)
  for slot in 0..2 {
    wear_out(edit rig.chip, u32(slot))
    expect rig.restarted().write(slot, filled(0x5a)).row == 2 + slot
  }

  for row in u32(2)..4 {
    for cell in [0, 4, 20] { fail_cell(edit rig.chip, row, cell) }
  }

  rig.restart()
  rig.chip.stick(3, 16, true)
  expect rig.write(1, filled(7)).row == 2
  expect rig.restarted().read(1) == filled(7)
}

test "two failures can't turn one slot's spare into another's" {
  var rig = Rig.new(Chip.new(3), 2)
  wear_out(edit rig.chip, 1)
  expect rig.write(1, filled(0x5a)).row == 2

  for cell in [192, each(0..192)] { fail_cell(edit rig.chip, 2, cell) }
  _ = rig.write(0, filled(7))
  expect rig.restarted().read(0) == filled(7)
}

test "formatting again clears even a frozen record, and keeps rows retired" {
  var rig = Rig.new(Chip.new(5), 1)
  for row in u32(0)..2 { wear_out(edit rig.chip, row) }
  expect rig.restarted().write(0, filled(0x5a)).row == 2
  freeze(edit rig.chip, 2)

  rig.format()
  expect rig.restarted().read(0) == filled(0) and rig.restarted().write(0, filled(0)).row == 3
  expect marks.is_marked_retired(rig.chip.peek(0)) and marks.is_marked_retired(rig.chip.peek(1))
}

test "inspecting reports each row's use and wear, and changes nothing" {
  var rig = Rig.new(Chip.new(4), 2)
  freeze(edit rig.chip, 0)
  _ = rig.write(0, filled(1))

  // No write has noticed these, since they hold what they should.
  for cell in [3, 100, 250] { rig.chip.freeze(1, cell) }
  freeze(edit rig.chip, 3, first_cells(40))
  held = List.filled_by(4, row => rig.chip.peek(u32(row)))

  expect rig.inspect(0) == :retired
  expect rig.inspect(1) == :in_use(1, Wear { stuck_cells: 3, pointers_spent: 0, tolerance: 5 })
  expect rig.inspect(2) == :in_use(0, Wear { stuck_cells: 0, pointers_spent: 0, tolerance: 8 })
  expect rig.inspect(3) == :spare(Wear { stuck_cells: 40, pointers_spent: 0, tolerance: none })
  expect rig.inspect(4) fails :no_such_row

  expect List.filled_by(4, row => rig.chip.peek(u32(row))) == held
}

test "a spent pointer is reported, and comes back when a mask fits again" {
  var rig = Rig.new(Chip.new(1), 1)

  // There are 17 independent equations here, and one more.
  for cell in 0..18 { rig.chip.stick(0, cell, cell == 0) }
  var record = filled(0)
  expect rig.write(0, record).pointers_spent == 1
  expect rig.inspect(0) == :in_use(0, Wear { stuck_cells: 18, pointers_spent: 1, tolerance: 2 })
  record[0] = 1
  expect rig.write(0, record).pointers_spent == 0
}

test "a damaged row is still reported as its slot's" {
  var rig = Rig.new(Chip.new(1), 1)
  rig.chip.stick(0, 40, true)
  expect rig.inspect(0) == :in_use(0, Wear { stuck_cells: 1, pointers_spent: 0, tolerance: 7 })
}

test "a record survives an inspection that wears out its whole row" {
  var rig = Rig.new(Chip.wearing(2, 3, 3, seed: 0), 1)
  expect rig.inspect(0) is :in_use(0, _)
  expect rig.inspect(0) == :retired
  expect rig.restarted().read(0) == filled(0)
}

test "a spare that an inspection wears out is reported, and holds no entry" {
  with Cells = Chip.wearing(1, 1, 1, seed: 0) {
    var store = Store.format(0)
    expect store.inspect(0) == :spare(Wear { stuck_cells: 256, pointers_spent: 0, tolerance: none })
    expect plain.decode(Cells.read(0)) is none
  }
}

// In row 0 of this chip, the first 64 cells are stuck at 0, and four more stick as soon as they've
// been set. Those cancel out in both checks, and are too many for the pointers.
type Weak { rows: List<Bits> }

Weak is Cells {
  fn row_count(self) -> u32 { u32(@rows.size) }
  fn read(self, row: u32) -> Bits { @rows[row] }

  fn write(edit self, row: u32, wanted: Bits) {
    worn_out = @rows[0].words[1] & 0x11_0011
    @rows[row] = wanted
    @rows[0].words[0] = 0
    @rows[0].words[1] |= worn_out
  }
}

fn weak_chip(row_count: u32) -> Weak { Weak { rows: List.filled(row_count, bits.zeros) } }

test "damage from an inspection isn't kept as the old record" with Cells = weak_chip(1) {
  var store = Store.format(1)
  expect store.inspect(0) fails :record_lost
  expect store.read(0) fails :damaged
  expect Store.open(1).read(0) fails :damaged
}

test "with a spare, the record survives that damage" with Cells = weak_chip(2) {
  var store = Store.format(1)
  expect store.inspect(0) == :retired
  expect store.read(0) == filled(0) and Store.open(1).read(0) == filled(0)
}

// A chip whose row 2 can be set to freeze with some contents, as soon as it's written.
type Freezing { rows: List<Bits>, contents: Bits? = none }

Freezing is Cells {
  fn row_count(self) -> u32 { u32(@rows.size) }
  fn read(self, row: u32) -> Bits { @rows[row] }

  fn write(edit self, row: u32, wanted: Bits) {
    @rows[row] = if row == 2 { @contents else wanted } else { wanted }
  }
}

test "a spare that freezes with an entry as it's inspected can't outrank the next write" {
  var chip = Freezing { rows: List.filled(4, bits.zeros) }
  var store = with Cells = edit chip { Store.format(1) }
  chip.contents = plain.row_for(Entry { slot: 0, record: filled(66) }, bits.zeros)
  with Cells = edit chip {
    health = store.inspect(2)
    _ = store.write(0, filled(1))
    expect Store.open(1).read(0) == filled(1)
    expect health == :retired
  }
}

// With these twelve cells set, a blank row is slot 0's entry for a record of zeros.
test "cells that stuck in a spare before a write can't undo it at the next restart" {
  var rig = Rig.new(Chip.new(4), 1)
  for cell in [176, 178, 179, 181, 182, 183, 184, 185, 186, 188, 189, 191] {
    rig.chip.stick(3, cell, true)
  }

  receipt = rig.write(0, filled(9))
  expect rig.restarted().read(0) == filled(9)
  expect receipt == Receipt { row: 0, pointers_spent: 0, rows_retired: 0 }
}

// A store whose slots 0 and 1 have moved to rows 2 and 3.
fn rig_with_moved_slots(row_count: u32) -> Rig {
  var rig = Rig.new(Chip.new(row_count), 2)
  for slot in 0..2 {
    wear_out(edit rig.chip, u32(slot))
    expect rig.restarted().write(slot, filled(0x5a)).row == 2 + slot
  }

  rig
}

test "one stuck cell and a restart don't cost a slot its spare" {
  var rig = rig_with_moved_slots(4)
  rig.chip.stick(2, 0, true)
  expect rig.restarted().read(0) fails :damaged
  expect rig.restarted().write(0, filled(1))
    == Receipt { row: 2, pointers_spent: 0, rows_retired: 0 }
  expect rig.restarted().read(0) == filled(1) and rig.restarted().read(1) == filled(0x5a)
}

test "formatting again keeps the good spares before a frozen one" {
  var rig = rig_with_moved_slots(5)
  freeze(edit rig.chip, 3)
  expect rig.restarted().write(1, filled(7)).row == 4

  rig.format()
  expect rig.restarted().read(0) == filled(0) and rig.restarted().read(1) == filled(0)
}

test "a slot can move back to a spare that has come free" {
  var rig = rig_with_moved_slots(4)
  rig.chip.stick(2, 0, true)
  freeze(edit rig.chip, 3, first_cells(64))
  expect rig.restarted().write(1, filled(7))
    == Receipt { row: 2, pointers_spent: 0, rows_retired: 1 }
  expect rig.restarted().read(1) == filled(7)
}

test "it doesn't if its frozen copy would outrank that spare, which stays free" {
  var rig = rig_with_moved_slots(4)
  rig.chip.stick(2, 0, true)
  freeze(edit rig.chip, 3)
  expect rig.restarted().write(1, filled(7)) fails :no_room
  expect rig.restarted().read(1) == filled(0x5a)
  expect rig.restarted().write(0, filled(7)).row == 2
}

test "a retired spare that's too worn to show its mark stays retired after a restart" {
  var chip = Chip.new(3)
  stick(edit chip, 1, bits.ones, each(bits.zeros, bits.ones))
  var rig = Rig.new(chip, 1)
  wear_out(edit rig.chip, 0)
  expect rig.restarted().write(0, filled(0x5a)).row == 2
  expect rig.restarted().spares_left() == 0
}

test "only the first restart tests a damaged spare" {
  var rig = rig_with_moved_slots(4)
  rig.chip.stick(2, 0, true)
  with Cells = edit rig.chip {
    expect Store.open(2).spares_left() == 1
    writes = Cells.write.calls.size
    expect Store.open(2).spares_left() == 1
    expect writes > 0 and Cells.write.calls.size == writes
  }
}

test "a format that fails doesn't say that a record was kept, and clears the other slots" {
  var rig = Rig.new(Chip.new(3), 2)
  for slot in 0..2 { _ = rig.restarted().write(slot, filled(9)) }
  freeze(edit rig.chip, 0)
  expect rig.restarted().write(0, filled(0x5a)).row == 2
  freeze(edit rig.chip, 2, first_cells(64))

  expect rig.format() fails :record_lost
  expect rig.restarted().read(1) == filled(0)
}

test "a spare whose only working cells are in a pointer can't undo a write as it's erased" {
  (one, other) = (each(229..238), each(229..238))
  var rig = Rig.new(Chip.new(2), 1)

  // This is an entry, but for a pointer at cell 228. Other addresses can be past the masked cells.
  var held = plain.row_for(Entry { slot: 0, record: filled(66) }, bits.zeros)
  held.words[3] |= plain.pointer_to(228) << 37
  with Cells = edit rig.chip { Cells.write(1, held) }
  freeze(edit rig.chip, 1, bits.only(one).union(bits.only(other)).inverted())

  _ = rig.write(0, filled(1))
  expect rig.restarted().read(0) == filled(1)
}

test "two changed cells are reported as damage, and the record can be written again" {
  var rig = Rig.new(Chip.new(8), 6)
  _ = rig.write(0, filled(72))
  for cell in [0, 16] { rig.chip.stick(0, cell, true) }

  expect rig.read(0) fails :damaged
  expect rig.restarted().read(0) fails :damaged
  expect rig.restarted().write(0, filled(72))
    == Receipt { row: 0, pointers_spent: 0, rows_retired: 0 }
  expect rig.restarted().read(0) == filled(72)
}

test "so they are if one of them is a pointer's" {
  var rig = Rig.new(Chip.new(8), 6)
  _ = rig.write(0, filled(72))
  for cell in [16, 237] { rig.chip.stick(0, cell, true) }
  expect rig.read(0) fails :damaged
}

// Six slots, each of which has a record of its number plus one.
fn filled_rig(row_count: u32) -> Rig {
  var rig = Rig.new(Chip.new(row_count), 6)
  for slot in 0..6 { _ = rig.restarted().write(slot, filled(u8(slot + 1))) }
  rig
}

// Leaves a row with its record, and no room for one of 255s.
fn freeze_start(edit chip: Chip, row: u32) { freeze(edit chip, row, first_cells(100)) }

fn expect_records(edit rig: Rig, bytes: [u8]) {
  rig.open_with(bytes.size)
  for slot, byte in bytes { expect rig.restarted().read(slot) == filled(byte) }
}

test "opening with too few slots doesn't give the missing slots' rows away" {
  var rig = filled_rig(8)
  freeze_start(edit rig.chip, 0)
  rig.open_with(4)
  expect rig.spares_left() == 2 and rig.inspect(4) == :reserved
  expect rig.read(4) fails :no_such_slot
  expect rig.write(4, filled(255)) fails :no_such_slot
  expect rig.write(0, filled(255)) == Receipt { row: 6, pointers_spent: 0, rows_retired: 1 }

  expect_records(edit rig, [255, 2, 3, 4, 5, 6])
}

test "a write is refused if those are the only other rows" {
  var rig = filled_rig(6)
  freeze_start(edit rig.chip, 0)
  rig.open_with(4)
  expect rig.spares_left() == 0
  expect rig.write(0, filled(255)) fails :no_room

  expect_records(edit rig, [1, 2, 3, 4, 5, 6])
}

test "a missing slot keeps the spare that it had moved to" {
  var rig = filled_rig(8)
  freeze_start(edit rig.chip, 5)
  expect rig.restarted().write(5, filled(255)).row == 6
  freeze_start(edit rig.chip, 0)
  rig.open_with(4)
  expect rig.inspect(5) == :retired and rig.inspect(6) == :reserved
  expect rig.spares_left() == 1
  expect rig.write(0, filled(255)).row == 7

  expect_records(edit rig, [255, 2, 3, 4, 5, 255])
}

test "formatting with fewer slots frees the missing slots' rows" {
  var rig = Rig.new(filled_rig(8).chip, 4)
  expect rig.spares_left() == 4
  expect rig.restarted().spares_left() == 4
}

test "a row that's too frozen to erase is still reserved after that" {
  var rig = filled_rig(8)
  freeze(edit rig.chip, 5)
  rig = Rig.new(rig.chip, 4)
  expect rig.spares_left() == 3 and rig.inspect(5) == :reserved
}

test "a reserved row isn't written, even once it's damaged or passes for a slot's" {
  var rig = filled_rig(8)
  rig.open_with(4)
  forged = plain.row_for(Entry { slot: 0, record: filled(66) }, bits.zeros)
  held = each(rig.chip.peek(4), rig.chip.peek(4).xor(bits.only(0)), forged)
  with Cells = edit rig.chip {
    Cells.write(4, held)
    writes = Cells.write.calls.size
    expect rig.store.inspect(4) == :reserved and Cells.write.calls.size == writes
    _ = rig.store.write(0, filled(9))
  }

  expect rig.chip.peek(4) == held and rig.restarted().read(0) == filled(9)
}

test "a dead row that a missing slot has left isn't counted as a spare" {
  var rig = filled_rig(8)
  stick(edit rig.chip, 5, bits.ones, bits.zeros)
  expect rig.restarted().write(5, filled(255)).row == 6
  rig.open_with(4)
  expect rig.spares_left() == 1
}

// README.md gives this limit.
test "a missing slot's damaged row is taken for a spare, where all six slots won't look" {
  var rig = filled_rig(8)
  rig.chip.stick(4, 1, true)
  freeze_start(edit rig.chip, 0)
  rig.open_with(4)
  expect rig.restarted().write(0, filled(255)).row == 4 and rig.restarted().read(0) == filled(255)
  rig.open_with(6)
  expect rig.restarted().read(0) fails :damaged
  expect rig.restarted().read(5) == filled(6)
}
