import random
import ./bits { Bits }
import ./helpers { fail_cell, filled, freeze, random_reading, stick }
import ./simulated { Chip }
import ./test/rig { Rig, numbered }

test "a log starts empty, even over another record, and takes a reading of zeros" {
  var rig = Rig.with_log()
  expect rig.latest() is none and rig.list() == []

  _ = rig.write(2, filled(72))
  rig.restart()
  expect rig.latest() is none and rig.list() == []

  expect rig.append(0) == (1, 1)
  rig.restart()
  expect rig.latest() == Numbered { number: 1, reading: [0; 16] }
}

test "appends go round the slots, and carry on after a restart" {
  var rig = Rig.with_log()
  for at, slot in [1, 2, 3, 4, 1, 2] { expect rig.append(u8(at + 1)) == (at + 1, slot) }
  expect rig.list() == [3, 4, 5, 6] and rig.list(4) == [5, 6] and rig.list(6) == []
  expect rig.list(Int.min_value()) == [3, 4, 5, 6] and rig.list(Int.max_value()) == []

  rig.restart()
  expect rig.append(7) == (7, 3)
  expect rig.has_zeros_around_the_log()
}

test "a slot that refuses keeps its reading, and the newest one's is never tried" {
  var rig = Rig.with_full_log(6)
  freeze(edit rig.chip, 1)
  expect rig.append(5) == (5, 2) and rig.list() == [1, 3, 4, 5]
  expect rig.append(6) == (6, 3) and rig.append(7) == (7, 4) and rig.append(8) == (8, 2)
  expect rig.list() == [1, 6, 7, 8]
  rig.restart()
  expect rig.list() == [1, 6, 7, 8]

  for row in [u32(3), 4] { freeze(edit rig.chip, row) }
  expect not rig.rows_written(:append([9; 16])).has(2)
  expect rig.append(9) fails :no_room

  expect rig.list() == [1, 6, 7, 8]
}

test "an append goes on past a slot that loses its old reading" {
  var rig = Rig.with_full_log(6)
  fail_cell(edit rig.chip, 1)
  freeze(edit rig.chip, 1)
  expect rig.append(5) == (5, 2) and rig.list() == [3, 4, 5]
}

test "an empty log tries every slot" {
  var rig = Rig.with_log(6)
  for row in u32(1)..4 { freeze(edit rig.chip, row) }
  expect rig.append(1) == (1, 4)
}

test "a refused append uses no number, and its slots are tried again" {
  var rig = Rig.with_full_log()

  // Without power, every row acts as if it were frozen.
  rig.chip.cut_power(after_writes: 0, bits.zeros)
  expect rig.append(5) fails :no_room
  rig.chip.restore_power()
  expect rig.append(5) == (5, 1)
}

test "damaged readings leave gaps, and their numbers aren't used again before a restart" {
  var rig = Rig.with_log()
  rig.append_up_to(3)
  fail_cell(edit rig.chip, 2)
  expect rig.list() == [1, 3]
  fail_cell(edit rig.chip, 3)
  expect rig.list() == [1] and rig.latest() == numbered(1)
  expect rig.append(4) == (4, 2) and rig.append(5) == (5, 3)
}

test "a run needs two slots, and has to be in the store" {
  var rig = Rig.with_full_log(), log = copy rig.readings()
  with Cells = edit rig.chip {
    writes = Cells.write.calls.size
    expect ReadingLog.open(rig.store, 1, each(1, 0, Int.min_value())) fails :too_few_slots

    (first, count) =
      each((4, 3), (-1, 3), (1, Int.max_value()), (Int.max_value(), 2), (Int.min_value(), 2))
    expect ReadingLog.open(rig.store, first, count) fails :no_such_slot

    var fewer = Store.open(4)
    expect ReadingLog.open(fewer, 1, 4) fails :no_such_slot
    expect log.append(edit fewer, [5; 16]) fails :no_such_slot
    expect log.latest(fewer) fails :no_such_slot
    expect log.list_after(fewer, 0) fails :no_such_slot
    expect Cells.write.calls.size == writes
  }

  rig.restart()
  expect rig.list() == [1, 2, 3, 4]
}

test "after the last number, appending fails and writes nothing" {
  var rig = Rig.with_log()
  record =
    readings.pack(Numbered { number: 4_294_967_294, reading: [1; 16] }, rig.readings().place(2))
  _ = rig.write(2, record)
  rig.restart()
  expect rig.append(2) == (4_294_967_295, 3)

  if each(false, true) { rig.restart() }
  var log = copy rig.readings()
  with Cells = edit rig.chip {
    writes = Cells.write.calls.size
    expect log.append(edit rig.store, [3; 16]) fails :out_of_numbers
    expect Cells.write.calls.size == writes
    expect log.latest(rig.store) == Numbered { number: 4_294_967_295, reading: [2; 16] }
  }
}

test "two logs and a plain record share a store" with Cells = Chip.new(5) {
  var store = Store.format(5)
  var steps = ReadingLog.open(store, 0, 2), pulse = ReadingLog.open(store, 3, 2)
  _ = store.write(2, [72; 22])
  for byte in u8(1)..=3 { _ = steps.append(edit store, [byte; 16]) }
  _ = pulse.append(edit store, [1; 16])

  store = Store.open(5)
  expect ReadingLog.open(store, 0, 2).list_after(store, 0) == [numbered(2), numbered(3)]
  expect ReadingLog.open(store, 3, 2).list_after(store, 0) == [numbered(1)]
  expect store.read(2) == [u8(72); 22]
}

test "an append takes under ten writes and their reads, however long the log"
    with Cells = Chip.new(500) {
  var store = Store.format(500)
  var log = ReadingLog.open(store, 0, each(2, 500))
  earlier = each(0, 1)
  for _ in 0..earlier { _ = log.append(edit store, [0; 16]) }

  (reads, writes) = (Cells.read.calls.size, Cells.write.calls.size)
  _ = log.append(edit store, [1; 16])
  steps = Cells.write.calls.size - writes
  expect steps < 10 and Cells.read.calls.size == reads + steps + 2 + earlier
}

test "14 slots in 16 wearing rows take 20,000 readings" {
  seed = each(0, 1, 2)
  var rng = random.new(seed)
  with Cells = Chip.wearing(16, 500, 5000, seed) {
    var store = Store.format(14)
    var log = ReadingLog.open(store, 0, 14), acknowledged: Numbered? = none
    loop {
      reading = random_reading(edit rng)
      appended = log.append(edit store, reading) catch :no_room { break }
      acknowledged = Numbered { number: appended.number, reading }
    }

    expect acknowledged is some(last) and last.number >= 20_000
    store = Store.open(14)
    expect ReadingLog.open(store, 0, 14).latest(store) == acknowledged
  }
}

test "an append's receipt tells of a move to a spare" {
  var rig = Rig.with_full_log()
  freeze(edit rig.chip, 1)
  appended = rig.append_reading([5; 16])
  expect appended.number == 5 and appended.slot == 1
  expect appended.receipt == Receipt { row: 6, pointers_spent: 0, rows_retired: 1 }
}

fn Rig.plant(edit self, slot: Slot, tombstone: Tombstone) {
  record = readings.pack_tombstone(tombstone, @readings().place(slot))
  _ = @write(slot, record)
}

test "a log carries on from a tombstone, and prefers the one that replaced the newest reading" {
  var rig = Rig.with_log()
  rig.plant(2, Tombstone { number: 6, replaced_newest: true })
  rig.plant(each(1, 3), Tombstone { number: 6, replaced_newest: false })
  rig.restart()
  expect rig.latest() is none and rig.list() == []
  expect rig.append(7) == (7, 3)
}

test "a reading outranks a tombstone with its number" {
  var rig = Rig.with_log()
  rig.append_up_to(2)
  rig.plant(each(1, 3), Tombstone { number: 2, replaced_newest: each(false, true) })
  rig.restart()
  expect rig.latest() == numbered(2) and rig.append(3) == (3, 3)
}

test "discarded readings are gone, even after a restart" {
  var rig = Rig.with_full_log()
  expect rig.rows_written(:discard(2)) == [u32(1), 2] and rig.discard(2) == 2
  if each(false, true) { rig.restart() }
  expect rig.list() == [3, 4] and rig.latest() == numbered(4)
  expect rig.append(5) == (5, 1) and rig.list() == [3, 4, 5]
  expect rig.has_zeros_around_the_log()
}

test "a discard with nothing to remove writes nothing" {
  var rig = Rig.with_log()
  expect rig.rows_written(:discard(9)) == [] and rig.discard(9) == 0
  rig.append_up_to(4)
  expect rig.list() == [1, 2, 3, 4]
  for number in [0, -1, Int.min_value()] {
    expect rig.rows_written(:discard(number)) == [] and rig.discard(number) == 0
  }

  expect rig.discard(2) == 2
  expect rig.rows_written(:discard(2)) == [] and rig.discard(2) == 0
  expect rig.discard(3) == 1 and rig.list() == [4]
  expect rig.discard(4) == 1
  expect rig.rows_written(:discard(9)) == [] and rig.discard(9) == 0
}

test "a discard goes by number, and not by slot" {
  var rig = Rig.with_log()
  rig.append_up_to(6)
  expect not rig.rows_written(:discard(5)).has(2) and rig.discard(5) == 3 and rig.list() == [6]
  rig.restart()
  expect rig.append(7) == (7, 3)
}

test "a discard moves a frozen slot to a spare" {
  var rig = Rig.with_full_log()
  freeze(edit rig.chip, 1)
  expect rig.discard(2) == 2
  if each(false, true) { rig.restart() }
  expect rig.list() == [3, 4]
  expect rig.spares_left() == 1
  appended = rig.append_reading([5; 16])
  expect appended.number == 5 and appended.slot == 1 and appended.receipt.row == 6
}

test "a discard goes on past a slot that keeps its reading, and then fails" {
  var rig = Rig.with_full_log(6)
  freeze(edit rig.chip, 1)
  expect rig.discard(3) fails :no_room
  if each(false, true) { rig.restart() }
  expect rig.list() == [1, 4] and rig.append(5) == (5, 2)
}

test "a discard doesn't count a damaged reading" {
  var rig = Rig.with_full_log()
  fail_cell(edit rig.chip, 2)
  expect rig.discard(3) == 2 and rig.list() == [4]
}

test "a discard keeps to its own log, and needs all of its slots" with Cells = Chip.new(8) {
  var store = Store.format(6)
  var steps = ReadingLog.open(store, 0, 3), pulse = ReadingLog.open(store, 3, 3)
  for byte in u8(1)..=3 {
    _ = steps.append(edit store, [byte; 16])
    _ = pulse.append(edit store, [byte; 16])
  }

  expect steps.discard_up_to(edit store, 2) == 2

  store = Store.open(4)
  writes = Cells.write.calls.size
  expect pulse.discard_up_to(edit store, each(2, 0)) fails :no_such_slot
  expect Cells.write.calls.size == writes

  store = Store.open(6)
  expect steps.list_after(store, 0) == [numbered(3)]
  expect pulse.list_after(store, 0) == [numbered(1), numbered(2), numbered(3)]
}

test "once every reading is discarded, appends carry on with the next number and slot" {
  var rig = Rig.with_log()
  count = each(1..10)
  rig.append_up_to(count)
  expect rig.discard(each(count, count + 1, Int.max_value())) == min(count, 4)
  if each(false, true) { rig.restart() }
  expect rig.latest() is none and rig.list(Int.min_value()) == []
  expect rig.append(u8(count + 1)) == (count + 1, count % 4 + 1)
  expect rig.list() == [count + 1] and rig.has_zeros_around_the_log()
}

test "discarding each reading as it comes still spreads the wear" {
  var rig = Rig.with_log(), writes = [0; 8]
  for number in 1..=20 {
    expect rig.append(u8(number)) == (number, (number - 1) % 4 + 1)
    for row in rig.rows_written(:discard(number)) { writes[row] += 1 }
    expect rig.discard(number) == 1
    rig.restart()
  }

  expect writes == [0, 10, 10, 10, 10, 0, 0, 0]
}

test "the newest reading stays if no other slot will take its number" {
  var rig = Rig.with_log(6)
  count = each(1, 4)
  rig.append_up_to(count)
  for row in u32(1)..=4 {
    if row != count { freeze(edit rig.chip, row) }
  }

  listed = rig.list()
  expect not rig.rows_written(:discard(9)).has(u32(count))
  expect rig.discard(9) fails :no_room
  rig.restart()
  expect rig.list() == listed
}

test "one empty slot that will take the number is enough" {
  var rig = Rig.with_log(6)
  _ = rig.append(1)
  working = each(2, 3, 4)
  for row in u32(2)..=4 {
    if row != working { freeze(edit rig.chip, row) }
  }

  expect rig.discard(1) == 1
  rig.restart()
  expect rig.list() == [] and rig.append(2) == (2, working)
}

test "a newest reading whose slot refuses a discard is still the newest" {
  var rig = Rig.with_full_log(6)
  freeze(edit rig.chip, 4)
  expect rig.discard(4) fails :no_room
  if each(false, true) { rig.restart() }
  expect rig.list() == [4] and rig.append(5) == (5, 1)
}

test "a discard keeps the number of a newest reading that's damaged" {
  var rig = Rig.with_full_log()
  fail_cell(edit rig.chip, 4)
  expect rig.discard(4) == 3
  if each(false, true) { rig.restart() }
  expect rig.list() == [] and rig.append(5).0 == 5
}

test "if the newest tombstone is damaged, an append spares another that has its number" {
  var rig = Rig.with_full_log()
  expect rig.discard(4) == 4
  fail_cell(edit rig.chip, 4)
  expect rig.append(5) == (5, 2) and rig.list() == [5]
}

// A chip with one row whose cells all stick at 0 when it's next written.
type DyingChip { chip: Chip, dying: u32 }

DyingChip is Cells {
  fn row_count(self) -> u32 {
    with Cells = copy @chip { Cells.row_count() }
  }

  fn read(self, row: u32) -> Bits { @chip.peek(row) }

  fn write(edit self, row: u32, wanted: Bits) {
    if row == @dying { stick(edit @chip, row, bits.ones, bits.zeros) }
    with Cells = edit @chip { Cells.write(row, wanted) }
  }
}

fn Rig.discard_as_row_dies(edit self, number: Int, row: u32) -> Int {
  var memory = DyingChip { chip: @chip, dying: row }
  edit open = @log else panic("this rig has no log")
  removed = with Cells = edit memory { open.readings.discard_up_to(edit @store, number) }
  @chip = memory.chip
  removed
}

test "a reading that's lost in a refused write counts as removed" {
  var rig = Rig.with_full_log(6)
  expect rig.discard_as_row_dies(3, row: 2) == 3
  rig.restart()
  expect rig.list() == [4]
}

test "if the newest is lost like that, appends leave alone another slot that has its number" {
  var rig = Rig.with_log(6)
  _ = rig.append(1)
  expect rig.rows_written(:discard(1)) == [u32(4), 1] and rig.discard_as_row_dies(1, row: 1) == 1

  // Without power, an append tries every slot that it may.
  rig.chip.cut_power(after_writes: 0, bits.zeros)
  expect not rig.rows_written(:append([2; 16])).has(4)
  expect rig.append(2) fails :no_room

  rig.restart()
  expect rig.list() == [] and rig.append(2) == (2, 2)
}

test "once every reading is discarded, no one failing cell frees a number" {
  var rig = Rig.with_log()
  _ = rig.append(1)
  _ = rig.discard(1)
  fail_cell(edit rig.chip, u32(each(1..5)))
  rig.restart()
  expect rig.append(2).0 == 2
}

test "discarding the last number doesn't give a log more" {
  var rig = Rig.with_log()
  rig.plant(1, Tombstone { number: 4_294_967_294, replaced_newest: true })
  rig.restart()
  expect rig.append(1) == (4_294_967_295, 2) and rig.discard(Int.max_value()) == 1
  if each(false, true) { rig.restart() }
  expect rig.append(2) fails :out_of_numbers
}
