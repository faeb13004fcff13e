import random
import ./bits { Bits }
import ./helpers {
  Recorder, RowWrite, cut_sets, fail_cell, freeze, random_bits, random_reading, stick,
}
import ./simulated { Chip }

// A chip with six slots, whose log is in slots 1 to 4 unless it's given another count.
type Ring { chip: Chip, store: Store, log: ReadingLog }

fn Ring.new(row_count: u32 = 8, count: Int = 4) -> Ring {
  var chip = Chip.new(row_count)
  store = with Cells = edit chip { Store.format(6) }
  log = with Cells = edit chip { ReadingLog.open(store, 1, count) }
  Ring { chip, store, log }
}

fn Ring.filled(row_count: u32 = 8) -> Ring {
  var ring = Ring.new(row_count)
  for byte in u8(1)..=4 { _ = ring.append(byte) }
  ring
}

fn Ring.restart(edit self) {
  @chip.restore_power()
  with Cells = edit @chip {
    @store = Store.open(6)
    @log = ReadingLog.open(@store, 1, @log.count())
  }
}

// Appends 16 of this byte, and returns the reading's number and slot.
fn Ring.append(edit self, byte: u8) -> (Int, Int) {
  appended = with Cells = edit @chip { @log.append(edit @store, [byte; 16]) }
  (appended.number, appended.slot)
}

fn Ring.latest(self) -> Numbered? {
  with Cells = copy @chip { @log.latest(@store) }
}

// The listed numbers, each of which has to be on a reading of 16 such bytes.
fn Ring.list(self, after: Int = 0) -> List<Int> {
  list = with Cells = copy @chip { @log.list_after(@store, after) }
  expect list.all(found => found == numbered(found.number))
  list.map(found => found.number)
}

fn Ring.has_zeros_around_the_log(self) -> Bool {
  with Cells = copy @chip {
    @store.read(0) == [u8(0); 22] and @store.read(5) == [u8(0); 22]
  }
}

fn numbered(number: Number) -> Numbered { Numbered { number, reading: [u8.wrap(number); 16] } }

test "a log starts empty, even over another record, and takes a reading of zeros" {
  var ring = Ring.new()
  expect ring.latest() is none and ring.list() == []

  _ = with Cells = edit ring.chip { ring.store.write(2, [72; 22]) }
  ring.restart()
  expect ring.latest() is none and ring.list() == []

  expect ring.append(0) == (1, 1)
  ring.restart()
  expect ring.latest() == Numbered { number: 1, reading: [0; 16] }
}

test "appends go round the slots, and carry on after a restart" {
  var ring = Ring.new()
  for at, slot in [1, 2, 3, 4, 1, 2] { expect ring.append(u8(at + 1)) == (at + 1, slot) }
  expect ring.list() == [3, 4, 5, 6] and ring.list(4) == [5, 6] and ring.list(6) == []
  expect ring.list(Int.min_value()) == [3, 4, 5, 6] and ring.list(Int.max_value()) == []

  ring.restart()
  expect ring.append(7) == (7, 3)
  expect ring.has_zeros_around_the_log()
}

test "a slot that refuses keeps its reading, and the newest one's is never tried" {
  var ring = Ring.filled(6)
  freeze(edit ring.chip, 1)
  expect ring.append(5) == (5, 2) and ring.list() == [1, 3, 4, 5]
  expect ring.append(6) == (6, 3) and ring.append(7) == (7, 4) and ring.append(8) == (8, 2)
  expect ring.list() == [1, 6, 7, 8]
  ring.restart()
  expect ring.list() == [1, 6, 7, 8]

  for row in [u32(3), 4] { freeze(edit ring.chip, row) }
  with Cells = edit ring.chip {
    writes = Cells.write.calls.size
    expect ring.log.append(edit ring.store, [9; 16]) fails :no_room
    expect Cells.write.calls[writes..].all(call => call.args.row != 2)
  }

  expect ring.list() == [1, 6, 7, 8]
}

test "an append goes on past a slot that loses its old reading" {
  var ring = Ring.filled(6)
  fail_cell(edit ring.chip, 1)
  freeze(edit ring.chip, 1)
  expect ring.append(5) == (5, 2) and ring.list() == [3, 4, 5]
}

test "an empty log tries every slot" {
  var ring = Ring.new(6)
  for row in u32(1)..4 { freeze(edit ring.chip, row) }
  expect ring.append(1) == (1, 4)
}

test "a refused append uses no number, and its slots are tried again" {
  var ring = Ring.filled()

  // Without power, every row acts as if it were frozen.
  ring.chip.cut_power(after_writes: 0, bits.zeros)
  expect ring.append(5) fails :no_room
  ring.chip.restore_power()
  expect ring.append(5) == (5, 1)
}

test "damaged readings leave gaps, and their numbers aren't used again before a restart" {
  var ring = Ring.new()
  for byte in u8(1)..=3 { _ = ring.append(byte) }
  fail_cell(edit ring.chip, 2)
  expect ring.list() == [1, 3]
  fail_cell(edit ring.chip, 3)
  expect ring.list() == [1] and ring.latest() == numbered(1)
  expect ring.append(4) == (4, 2) and ring.append(5) == (5, 3)
}

test "a run needs two slots, and has to be in the store" {
  var ring = Ring.filled()
  with Cells = edit ring.chip {
    writes = Cells.write.calls.size
    expect ReadingLog.open(ring.store, 1, each(1, 0, Int.min_value())) fails :too_few_slots

    (first, count) =
      each((4, 3), (-1, 3), (1, Int.max_value()), (Int.max_value(), 2), (Int.min_value(), 2))
    expect ReadingLog.open(ring.store, first, count) fails :no_such_slot

    var fewer = Store.open(4)
    expect ReadingLog.open(fewer, 1, 4) fails :no_such_slot
    expect ring.log.append(edit fewer, [5; 16]) fails :no_such_slot
    expect ring.log.latest(fewer) fails :no_such_slot
    expect ring.log.list_after(fewer, 0) fails :no_such_slot
    expect Cells.write.calls.size == writes
  }

  ring.restart()
  expect ring.list() == [1, 2, 3, 4]
}

test "after the last number, appending fails and writes nothing" {
  var ring = Ring.new()
  record = readings.pack(Numbered { number: 4_294_967_294, reading: [1; 16] }, ring.log.place(2))
  _ = with Cells = edit ring.chip { ring.store.write(2, record) }
  ring.restart()
  expect ring.append(2) == (4_294_967_295, 3)

  if each(false, true) { ring.restart() }
  with Cells = edit ring.chip {
    writes = Cells.write.calls.size
    expect ring.log.append(edit ring.store, [3; 16]) fails :out_of_numbers
    expect Cells.write.calls.size == writes
  }

  expect ring.latest() == Numbered { number: 4_294_967_295, reading: [2; 16] }
}

test "two logs and a plain record share a store" with Cells = Chip.new(5) {
  var store = Store.format(5)
  var steps = ReadingLog.open(store, 0, 2), pulse = ReadingLog.open(store, 3, 2)
  _ = store.write(2, [72; 22])
  for byte in u8(1)..=3 { _ = steps.append(edit store, [byte; 16]) }
  _ = pulse.append(edit store, [1; 16])

  store = Store.open(5)
  expect ReadingLog.open(store, 0, 2).list_after(store, 0) == [numbered(2), numbered(3)]
  expect ReadingLog.open(store, 3, 2).list_after(store, 0) == [numbered(1)]
  expect store.read(2) == [u8(72); 22]
}

test "an append takes under ten writes and their reads, however long the log"
    with Cells = Chip.new(500) {
  var store = Store.format(500)
  var log = ReadingLog.open(store, 0, each(2, 500))
  earlier = each(0, 1)
  for _ in 0..earlier { _ = log.append(edit store, [0; 16]) }

  (reads, writes) = (Cells.read.calls.size, Cells.write.calls.size)
  _ = log.append(edit store, [1; 16])
  steps = Cells.write.calls.size - writes
  expect steps < 10 and Cells.read.calls.size == reads + steps + 2 + earlier
}

test "14 slots in 16 wearing rows take 20,000 readings" {
  seed = each(0, 1, 2)
  var rng = random.new(seed)
  with Cells = Chip.wearing(16, 500, 5000, seed) {
    var store = Store.format(14)
    var log = ReadingLog.open(store, 0, 14), acknowledged: Numbered? = none
    loop {
      reading = random_reading(edit rng)
      appended = log.append(edit store, reading) catch :no_room { break }
      acknowledged = Numbered { number: appended.number, reading }
    }

    expect acknowledged is some(last) and last.number >= 20_000
    store = Store.open(14)
    expect ReadingLog.open(store, 0, 14).latest(store) == acknowledged
  }
}

// Each of these returns whether the call made enough writes to be cut.
fn Ring.cut_append(edit self, byte: u8, after_writes: Size, cells: Bits) -> Bool {
  @chip.cut_power(after_writes, cells)
  _ = @append(byte) catch :no_room {}
  not @chip.has_power()
}

fn Ring.cut_restart(edit self, after_writes: Size, cells: Bits) -> Bool {
  @chip.restore_power()
  @chip.cut_power(after_writes, cells)
  _ = with Cells = edit @chip { Store.open(6) }
  not @chip.has_power()
}

// Each of these returns the row writes that a call would change something with.
fn Ring.append_writes(self, byte: u8) -> List<RowWrite> {
  var trial = copy self, recorder = Recorder { chip: @chip }
  with Cells = edit recorder {
    _ = trial.log.append(edit trial.store, [byte; 16]) catch :no_room {}
  }

  recorder.writes
}

fn Ring.restart_writes(self) -> List<RowWrite> {
  var recorder = Recorder { chip: @chip }
  _ = with Cells = edit recorder { Store.open(6) }
  recorder.writes
}

fn Ring.discard_writes(self, number: Int) -> List<RowWrite> {
  var trial = copy self, recorder = Recorder { chip: @chip }
  with Cells = edit recorder {
    _ = trial.log.discard_up_to(edit trial.store, number) catch :no_room {}
  }

  recorder.writes
}

test "a cut write leaves the old reading, the new one or neither" {
  var ring = Ring.filled()
  writes = ring.append_writes(5)
  cell = each(0..256)
  at = writes.find_where(write => write.changed.has(cell)) else return

  cells = each(bits.zeros, bits.ones, bits.only(cell), bits.only(cell).inverted())
  made = writes[at].changed.intersection(cells)
  listed: List<Int> = if at == 0 and made.is_empty() {
    [1, 2, 3, 4]
  } else if at == writes.size - 1 and made == writes[at].changed {
    [2, 3, 4, 5]
  } else {
    [2, 3, 4]
  }

  expect ring.cut_append(5, writes[at].after_writes, cells)
  ring.restart()
  expect ring.list() == listed
  expect ring.append(6) == if listed.has(5) { (6, 2) } else { (5, 1) }
}

test "an append's receipt tells of a move to a spare" {
  var ring = Ring.filled()
  freeze(edit ring.chip, 1)
  appended = with Cells = edit ring.chip { ring.log.append(edit ring.store, [5; 16]) }
  expect appended.number == 5 and appended.slot == 1
  expect appended.receipt == Receipt { row: 6, pointers_spent: 0, rows_retired: 1 }
}

test "that move can be cut at any write, and so can the restart" {
  var start = Ring.filled(), rng = random.new(each(0..20))
  freeze(edit start.chip, 1)
  var cut_restarts = 0, outcomes = Set<List<Int>>()
  for write in start.append_writes(5) {
    for cells in [bits.ones, random_bits(edit rng)] {
      var ring = copy start
      expect ring.cut_append(5, write.after_writes, cells)
      ring.chip.restore_power()
      if rng.choice(ring.restart_writes()) is some(next) {
        cut_restarts += Int(ring.cut_restart(next.after_writes, random_bits(edit rng)))
      }

      ring.restart()
      outcomes.add(ring.list())
      expect ring.has_zeros_around_the_log()
    }
  }

  expect cut_restarts > 0 and outcomes == Set<List<Int>>.of([[1, 2, 3, 4], [2, 3, 4, 5]])
}

// Slot 1 is in row 7, and is the next to be tried. Row 6 has come free.
fn Ring.with_an_earlier_spare() -> Ring {
  var ring = Ring.filled()
  for row in u32(0)..2 { freeze(edit ring.chip, row) }
  _ = with Cells = edit ring.chip { ring.store.write(0, [72; 22]) }
  for byte in u8(5)..=8 { _ = ring.append(byte) }
  fail_cell(edit ring.chip, 6)
  ring.restart()
  ring
}

test "a cut can't hide a reading behind a frozen row, to turn up once its number is taken" {
  var ring = Ring.with_an_earlier_spare()
  freeze(edit ring.chip, 7)
  expect ring.cut_append(99, each(ring.append_writes(99)).after_writes, bits.ones)
  ring.restart()
  if ring.latest()?.number == 9 { return }

  expect ring.append(9) == (9, 2)
  fail_cell(edit ring.chip, 7)
  ring.restart()
  expect ring.list() == [1, 7, 8, 9]
}

test "a cut restart can't bring back what a nearly frozen row held before it was retired" {
  var ring = Ring.with_an_earlier_spare()
  working = each(0..256)
  freeze(edit ring.chip, 7, bits.only(working).inverted())

  _ = ring.append(9)
  listed = ring.list()
  for after_writes in ring.restart_writes().map(write => write.after_writes) + [0] {
    var cut = copy ring
    _ = cut.cut_restart(after_writes, bits.ones)
    cut.restart()
    expect cut.latest() == numbered(9) and cut.list() == listed
  }
}

// The first byte whose reading would go to this slot.
fn Ring.byte_for(self, slot: Int) -> u8 {
  for byte in u8(100)..200 {
    var trial = copy self
    if trial.append(byte).1 == slot { return byte }
  }

  panic("no reading goes there")
}

test "a second cut can't finish a reading whose number has gone to another" {
  // Row 1 holds some readings and refuses others.
  var ring = Ring.filled(6)
  for cell in 0..28 { ring.chip.freeze(1, cell * 7) }
  (taken, refused) = (ring.byte_for(1), ring.byte_for(2))

  // This leaves the refused reading in row 2, but for one cell.
  last = ring.append_writes(refused).last() else panic("it goes to row 2")
  cell = bits.only(last.changed.first() else panic("some cell changes"))
  expect ring.cut_append(refused, last.after_writes, cell.inverted())
  ring.restart()

  expect ring.append(taken) == (5, 1)
  byte = u8(each(0..8))
  writes = ring.append_writes(byte)
  write = each(writes)
  expect ring.cut_append(byte, write.after_writes, cell)
  ring.restart()

  var expected: List<Numbered> = [Numbered { number: 5, reading: [taken; 16] }]
  if write == writes.last() and write.changed == cell {
    expected.push(Numbered { number: 6, reading: [byte; 16] })
  }

  with Cells = edit ring.chip { expect ring.log.list_after(ring.store, 4) == expected }
}

fn Ring.append_up_to(edit self, last: Int) {
  for number in @log.last_number() + 1..=last { _ = @append(u8.wrap(number)) }
}

fn Ring.expect_no_cut_to_lose_999(self) {
  for write in @append_writes(7) {
    for cells in cut_sets() {
      var ring = copy self
      expect ring.cut_append(7, write.after_writes, cells)
      ring.restart()
      expect ring.append(8).0 >= 1000
    }
  }
}

test "a failing cell and a cut append don't start a short log's numbers again" {
  var ring = Ring.new(count: 2)
  ring.append_up_to(1000)
  fail_cell(edit ring.chip, 2)
  ring.expect_no_cut_to_lose_999()
  expect ring.append(u8.wrap(1001)) == (1001, 2) and ring.list() == [999, 1001]
}

test "nor those of a log that's down to two working slots" {
  var ring = Ring.filled(6)
  for row in [u32(1), 2] { freeze(edit ring.chip, row) }
  ring.append_up_to(1000)
  fail_cell(edit ring.chip, 4)
  ring.expect_no_cut_to_lose_999()
  expect ring.append(u8.wrap(1001)) == (1001, 4) and ring.list() == [1, 2, 999, 1001]
}

fn Ring.plant(edit self, slot: Slot, tombstone: Tombstone) {
  record = readings.pack_tombstone(tombstone, @log.place(slot))
  _ = with Cells = edit @chip { @store.write(slot, record) }
}

test "a log carries on from a tombstone, and prefers the one that replaced the newest reading" {
  var ring = Ring.new()
  ring.plant(2, Tombstone { number: 6, replaced_newest: true })
  ring.plant(each(1, 3), Tombstone { number: 6, replaced_newest: false })
  ring.restart()
  expect ring.latest() is none and ring.list() == []
  expect ring.append(7) == (7, 3)
}

test "a reading outranks a tombstone with its number" {
  var ring = Ring.new()
  for byte in u8(1)..=2 { _ = ring.append(byte) }
  ring.plant(each(1, 3), Tombstone { number: 2, replaced_newest: each(false, true) })
  ring.restart()
  expect ring.latest() == numbered(2) and ring.append(3) == (3, 3)
}

fn Ring.discard(edit self, number: Int) -> Int {
  with Cells = edit @chip { @log.discard_up_to(edit @store, number) }
}

// The rows that a discard would write, in order. A record's steps count as one.
fn Ring.rows_written(self, number: Int) -> List<u32> {
  var trial = copy self
  with Cells = edit trial.chip {
    writes = Cells.write.calls.size
    _ = trial.log.discard_up_to(edit trial.store, number) catch :no_room {}
    var written = Cells.write.calls[writes..].map(call => call.args.row)
    written.dedup()
    written
  }
}

test "discarded readings are gone, even after a restart" {
  var ring = Ring.filled()
  expect ring.rows_written(2) == [u32(1), 2] and ring.discard(2) == 2
  if each(false, true) { ring.restart() }
  expect ring.list() == [3, 4] and ring.latest() == numbered(4)
  expect ring.append(5) == (5, 1) and ring.list() == [3, 4, 5]
  expect ring.has_zeros_around_the_log()
}

test "a discard with nothing to remove writes nothing" {
  var ring = Ring.new()
  expect ring.rows_written(9) == [] and ring.discard(9) == 0
  for byte in u8(1)..=4 { _ = ring.append(byte) }
  expect ring.list() == [1, 2, 3, 4]
  for number in [0, -1, Int.min_value()] {
    expect ring.rows_written(number) == [] and ring.discard(number) == 0
  }

  expect ring.discard(2) == 2
  expect ring.rows_written(2) == [] and ring.discard(2) == 0
  expect ring.discard(3) == 1 and ring.list() == [4]
  expect ring.discard(4) == 1
  expect ring.rows_written(9) == [] and ring.discard(9) == 0
}

test "a discard goes by number, and not by slot" {
  var ring = Ring.new()
  for byte in u8(1)..=6 { _ = ring.append(byte) }
  expect not ring.rows_written(5).has(2) and ring.discard(5) == 3 and ring.list() == [6]
  ring.restart()
  expect ring.append(7) == (7, 3)
}

test "a discard moves a frozen slot to a spare" {
  var ring = Ring.filled()
  freeze(edit ring.chip, 1)
  expect ring.discard(2) == 2
  if each(false, true) { ring.restart() }
  expect ring.list() == [3, 4]
  with Cells = edit ring.chip {
    expect ring.store.spares_left() == 1
    appended = ring.log.append(edit ring.store, [5; 16])
    expect appended.number == 5 and appended.slot == 1 and appended.receipt.row == 6
  }
}

test "a discard goes on past a slot that keeps its reading, and then fails" {
  var ring = Ring.filled(6)
  freeze(edit ring.chip, 1)
  expect ring.discard(3) fails :no_room
  if each(false, true) { ring.restart() }
  expect ring.list() == [1, 4] and ring.append(5) == (5, 2)
}

test "a discard doesn't count a damaged reading" {
  var ring = Ring.filled()
  fail_cell(edit ring.chip, 2)
  expect ring.discard(3) == 2 and ring.list() == [4]
}

test "a discard keeps to its own log, and needs all of its slots" with Cells = Chip.new(8) {
  var store = Store.format(6)
  var steps = ReadingLog.open(store, 0, 3), pulse = ReadingLog.open(store, 3, 3)
  for byte in u8(1)..=3 {
    _ = steps.append(edit store, [byte; 16])
    _ = pulse.append(edit store, [byte; 16])
  }

  expect steps.discard_up_to(edit store, 2) == 2

  store = Store.open(4)
  writes = Cells.write.calls.size
  expect pulse.discard_up_to(edit store, each(2, 0)) fails :no_such_slot
  expect Cells.write.calls.size == writes

  store = Store.open(6)
  expect steps.list_after(store, 0) == [numbered(3)]
  expect pulse.list_after(store, 0) == [numbered(1), numbered(2), numbered(3)]
}

test "once every reading is discarded, appends carry on with the next number and slot" {
  var ring = Ring.new()
  count = each(1..10)
  for number in 1..=count { _ = ring.append(u8(number)) }
  expect ring.discard(each(count, count + 1, Int.max_value())) == min(count, 4)
  if each(false, true) { ring.restart() }
  expect ring.latest() is none and ring.list(Int.min_value()) == []
  expect ring.append(u8(count + 1)) == (count + 1, count % 4 + 1)
  expect ring.list() == [count + 1] and ring.has_zeros_around_the_log()
}

test "discarding each reading as it comes still spreads the wear" {
  var ring = Ring.new(), writes = [0; 8]
  for number in 1..=20 {
    expect ring.append(u8(number)) == (number, (number - 1) % 4 + 1)
    for row in ring.rows_written(number) { writes[row] += 1 }
    expect ring.discard(number) == 1
    ring.restart()
  }

  expect writes == [0, 10, 10, 10, 10, 0, 0, 0]
}

test "the newest reading stays if no other slot will take its number" {
  var ring = Ring.new(6)
  count = each(1, 4)
  for number in 1..=count { _ = ring.append(u8(number)) }
  for row in u32(1)..=4 {
    if row != count { freeze(edit ring.chip, row) }
  }

  listed = ring.list()
  expect not ring.rows_written(9).has(u32(count))
  expect ring.discard(9) fails :no_room
  ring.restart()
  expect ring.list() == listed
}

test "one empty slot that will take the number is enough" {
  var ring = Ring.new(6)
  _ = ring.append(1)
  working = each(2, 3, 4)
  for row in u32(2)..=4 {
    if row != working { freeze(edit ring.chip, row) }
  }

  expect ring.discard(1) == 1
  ring.restart()
  expect ring.list() == [] and ring.append(2) == (2, working)
}

test "a newest reading whose slot refuses a discard is still the newest" {
  var ring = Ring.filled(6)
  freeze(edit ring.chip, 4)
  expect ring.discard(4) fails :no_room
  if each(false, true) { ring.restart() }
  expect ring.list() == [4] and ring.append(5) == (5, 1)
}

test "a discard keeps the number of a newest reading that's damaged" {
  var ring = Ring.filled()
  fail_cell(edit ring.chip, 4)
  expect ring.discard(4) == 3
  if each(false, true) { ring.restart() }
  expect ring.list() == [] and ring.append(5).0 == 5
}

// A chip with one row whose cells all stick at 0 when it's next written.
type DyingChip { chip: Chip, dying: u32 }

DyingChip is Cells {
  fn row_count(self) -> u32 {
    with Cells = copy @chip { Cells.row_count() }
  }

  fn read(self, row: u32) -> Bits { @chip.peek(row) }

  fn write(edit self, row: u32, wanted: Bits) {
    if row == @dying { stick(edit @chip, row, bits.ones, bits.zeros) }
    with Cells = edit @chip { Cells.write(row, wanted) }
  }
}

fn Ring.discard_as_row_dies(edit self, number: Int, row: u32) -> Int {
  var memory = DyingChip { chip: @chip, dying: row }
  removed = with Cells = edit memory { @log.discard_up_to(edit @store, number) }
  @chip = memory.chip
  removed
}

test "a reading that's lost in a refused write counts as removed" {
  var ring = Ring.filled(6)
  expect ring.discard_as_row_dies(3, row: 2) == 3
  ring.restart()
  expect ring.list() == [4]
}

test "if the newest is lost like that, appends leave alone another slot that has its number" {
  var ring = Ring.new(6)
  _ = ring.append(1)
  expect ring.rows_written(1) == [u32(4), 1] and ring.discard_as_row_dies(1, row: 1) == 1

  // Without power, an append tries every slot that it may.
  ring.chip.cut_power(after_writes: 0, bits.zeros)
  with Cells = edit ring.chip {
    writes = Cells.write.calls.size
    expect ring.log.append(edit ring.store, [2; 16]) fails :no_room
    expect Cells.write.calls[writes..].all(call => call.args.row != 4)
  }

  ring.restart()
  expect ring.list() == [] and ring.append(2) == (2, 2)
}

fn Ring.cut_discard(edit self, number: Int, after_writes: Size, cells: Bits) {
  @chip.cut_power(after_writes, cells)
  _ = @discard(number) catch :no_room {}
  expect not @chip.has_power()
}

test "a discard can be cut at any write, and another finishes the job" {
  var start = Ring.filled(), rng = random.new(each(0..100))
  for write in start.discard_writes(3) {
    var ring = copy start
    ring.cut_discard(3, write.after_writes, random_bits(edit rng))
    ring.restart()
    listed = ring.list()
    expect listed == [1, 2, 3].filter(number => listed.has(number)) + [4]
    expect ring.discard(3) == listed.size - 1 and ring.list() == [4]
    expect ring.has_zeros_around_the_log()
  }
}

test "a cut in discarding the newest reading never frees its number, nor does a cut append next" {
  var start = Ring.new(), rng = random.new(0)
  count = each(1, 4, 6)
  for number in 1..=count { _ = start.append(u8(number)) }
  if each(false, true) { _ = start.discard(count - 1) }
  freeze(edit start.chip, u32(each(0..5)))

  for write in start.discard_writes(count) {
    for cells in [bits.zeros, bits.ones, random_bits(edit rng)] {
      var ring = copy start
      ring.cut_discard(count, write.after_writes, cells)
      ring.restart()

      var appending = copy ring
      expect appending.cut_append(99, after_writes: 0, random_bits(edit rng))
      appending.restart()
      expect appending.append(99).0 == count + 1

      listed = ring.list()
      expect ring.discard(count) == listed.size
      ring.restart()
      expect ring.list() == [] and ring.append(99).0 == count + 1
      expect ring.has_zeros_around_the_log()
    }
  }
}

test "once every reading is discarded, no one failing cell frees a number" {
  var ring = Ring.new()
  _ = ring.append(1)
  _ = ring.discard(1)
  fail_cell(edit ring.chip, u32(each(1..5)))
  ring.restart()
  expect ring.append(2).0 == 2
}

test "after a cut has left one tombstone, a cell that fails under it does, as under a reading" {
  var ring = Ring.filled()
  _ = ring.discard(3)
  write = ring.discard_writes(4).first_where(made => made.row == 4) else panic("it goes last")
  ring.cut_discard(4, write.after_writes, bits.ones)
  fail_cell(edit ring.chip, 3)
  ring.restart()
  expect ring.list() == [] and ring.append(4).0 == 4
}

test "discarding the last number doesn't give a log more" {
  var ring = Ring.new()
  ring.plant(1, Tombstone { number: 4_294_967_294, replaced_newest: true })
  ring.restart()
  expect ring.append(1) == (4_294_967_295, 2) and ring.discard(Int.max_value()) == 1
  if each(false, true) { ring.restart() }
  expect ring.append(2) fails :out_of_numbers
}
