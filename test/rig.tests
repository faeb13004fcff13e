// A chip with its store, and perhaps a log, whose calls can be cut at each of their row writes.

import stuckbits { Health, Problem, Receipt, Record, SlotCount, Store }
import stuckbits/log { Appended, Number, Numbered, Reading, ReadingLog }
import ../bits { Bits }
import ../cells { Cells }
import ../helpers { Recorder, RowWrite, filled }
import ../simulated { Chip }

pub data Rig { chip: Chip, store: Store, log: OpenLog? = none }

// A restart needs the log's run of slots, to open it again.
pub data OpenLog { first: Int, count: Int, readings: ReadingLog }

pub fn Rig.new(take chip: Chip, slot_count: SlotCount = 6) -> Rig {
  store = with Cells = edit chip { Store.format(slot_count) }
  Rig { chip, store }
}

// Six slots, with an empty log in those from 1 on.
pub fn Rig.with_log(row_count: u32 = 8, count: Int = 4) -> Rig {
  var rig = Rig.new(Chip.new(row_count))
  rig.open_log(1, count)
  rig
}

// The same, with readings 1 to 4 in slots 1 to 4.
pub fn Rig.with_full_log(row_count: u32 = 8) -> Rig {
  var rig = Rig.with_log(row_count)
  rig.append_up_to(4)
  rig
}

pub fn Rig.restart(edit self) {
  @chip.restore_power()
  _ = @attempt(:open)
}

// Restarts, for a call that mustn't rely on what the last store knew.
pub fn Rig.restarted(edit self) -> edit Rig fails Problem | log.Problem {
  @restart()
  self
}

// Opens the store with another number of slots, which later restarts use too.
pub fn Rig.open_with(edit self, slot_count: SlotCount) {
  @store = with Cells = edit @chip { Store.open(slot_count) }
}

pub fn Rig.format(edit self) {
  @store = with Cells = edit @chip { Store.format(@store.slot_count()) }
}

pub fn Rig.write(edit self, slot: Int, record: Record) -> Receipt {
  with Cells = edit @chip { @store.write(slot, record) }
}

pub fn Rig.read(self, slot: Int) -> Record {
  with Cells = copy @chip { @store.read(slot) }
}

pub fn Rig.spares_left(self) -> Int {
  with Cells = copy @chip { @store.spares_left() }
}

pub fn Rig.inspect(edit self, row: u32) -> Health {
  with Cells = edit @chip { @store.inspect(row) }
}

// What each slot reads as. It's none if that's `:damaged`.
pub fn Rig.records(self) -> List<Record?> {
  with Cells = copy @chip {
    List.filled_by(@store.slot_count(), slot => some(@store.read(slot)) catch :damaged { none })
  }
}

pub fn Rig.open_log(edit self, first: Int, count: Int) {
  readings = with Cells = edit @chip { ReadingLog.open(@store, first, count) }
  @log = OpenLog { first, count, readings }
}

pub fn Rig.readings(self) -> edit ReadingLog {
  edit open = @log else panic("this rig has no log")
  open.readings
}

pub fn Rig.append_reading(edit self, reading: Reading) -> Appended {
  edit open = @log else panic("this rig has no log")
  with Cells = edit @chip { open.readings.append(edit @store, reading) }
}

pub fn Rig.discard(edit self, number: Int) -> Int {
  edit open = @log else panic("this rig has no log")
  with Cells = edit @chip { open.readings.discard_up_to(edit @store, number) }
}

pub fn Rig.latest(self) -> Numbered? {
  with Cells = copy @chip { @readings().latest(@store) }
}

pub fn Rig.list_after(self, number: Int) -> List<Numbered> {
  with Cells = copy @chip { @readings().list_after(@store, number) }
}

// Most tests fill each reading with the low byte of its number.
pub fn numbered(number: Number) -> Numbered { Numbered { number, reading: [u8.wrap(number); 16] } }

// Appends 16 of this byte, and returns the reading's number and slot.
pub fn Rig.append(edit self, byte: u8) -> (Int, Int) {
  appended = @append_reading([byte; 16])
  (appended.number, appended.slot)
}

// Gives an empty log its readings from 1 to this one.
pub fn Rig.append_up_to(edit self, last: Int) {
  for number in 1..=last { _ = @append(u8.wrap(number)) }
}

// The listed numbers, each of which has to be on a reading of 16 such bytes.
pub fn Rig.list(self, after: Int = 0) -> List<Int> {
  list = @list_after(after)
  expect list.all(found => found == numbered(found.number))
  list.map(found => found.number)
}

pub fn Rig.has_zeros_around_the_log(self) -> Bool {
  records = @records()
  records[0] == filled(0) and records[5] == filled(0)
}

// The calls that write. `:open` opens the store and any log, as a restart does.
pub type Call = write(Int, Record) | inspect(u32) | format | open | append(Reading) | discard(Int)

// Makes a call, which may be refused, and returns what it wrote.
pub fn Rig.attempt(edit self, call: Call) -> Recorder {
  var recorder = Recorder { chip: @chip }
  with Cells = edit recorder {
    match call {
      :write(slot, record) => _ = @store.write(slot, record) catch :no_room | :record_lost {}
      :inspect(row) => _ = @store.inspect(row) catch :no_room | :record_lost {}
      :format => @store = Store.format(@store.slot_count()) catch :record_lost { @store }
      :open => @store = Store.open(@store.slot_count())
      :append(reading) => {
        edit open = @log else panic("this rig has no log")
        _ = open.readings.append(edit @store, reading) catch :no_room {}
      }
      :discard(number) => {
        edit open = @log else panic("this rig has no log")
        _ = open.readings.discard_up_to(edit @store, number) catch :no_room {}
      }
    }
  }

  @chip = recorder.chip
  if call == :open and @log is some(open) { @open_log(open.first, open.count) }
  recorder
}

// The row writes with which a call would change something.
pub fn Rig.row_writes(self, call: Call) -> List<RowWrite> {
  var trial = copy self
  trial.attempt(call).writes
}

// The rows that a call would write, in order, even in vain. A record's steps count as one.
pub fn Rig.rows_written(self, call: Call) -> List<u32> {
  var trial = copy self
  var rows = trial.attempt(call).rows
  rows.dedup()
  rows
}

// Makes a call whose power is cut, and returns whether it made enough writes for that.
pub fn Rig.cut(edit self, call: Call, after_writes: Size, cells: Bits) -> Bool {
  @chip.restore_power()
  @chip.cut_power(after_writes, cells)
  _ = @attempt(call)
  not @chip.has_power()
}

// What a restart finds after a call is cut, for each of its row writes and each of these sets.
pub fn Rig.after_each_cut(self, call: Call, sets: [Bits]) -> List<Rig> {
  var rigs = List<Rig>()
  for write in @row_writes(call) {
    for cells in sets {
      var rig = copy self
      expect rig.cut(call, write.after_writes, cells)
      rig.restart()
      rigs.push(rig)
    }
  }

  expect not rigs.is_empty()
  rigs
}
