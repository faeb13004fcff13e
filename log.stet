// A log of numbered readings, which goes round a run of a store's slots to spread their wear.
//
// Each slot has one reading and its number, and nothing else is stored. An append never writes the
// slot that has the newest reading, so a power cut can't take that.

pub module

import ./cells { Cells }
import ./codec { Slot }
import ./coding/readings { Place }
import ./stuckbits { Receipt, Store }

pub const reading_size = readings.reading_size
pub const max_number = readings.max_number

pub type Reading = readings.Reading
pub type Number = readings.Number
pub type Numbered = readings.Numbered

pub table Problem | message: Str {
  too_few_slots   | "a log needs two slots or more"
  no_such_slot    | "the log's slots aren't all in the store"
  no_room         | "every slot that the log could try refused the reading"
  out_of_numbers  | "the log has used its last number"
}

Problem is Shown {
  fn text(self) -> Text { @message }
}

// What a successful append did. The receipt is from the write that took the reading.
pub data Appended { number: Number, slot: Slot, receipt: Receipt }

// Each call is given the store, so that its other slots can still be used.
pub type ReadingLog { first: Slot, last: Slot, newest: Newest? } where first < last
  claim if @newest is some(newest) { @first <= newest.slot <= @last }

// The last reading that was acknowledged. It's remembered even if it no longer reads back.
data Newest { number: Number, slot: Slot }

// Finds the log in the `count` slots from `first` on, which have to be the same each time. A slot
// with no reading counts as empty, so a new log needs no preparing. It writes nothing.
pub fn ReadingLog.open(store: Store, first: Int, count: Int) -> ReadingLog fails Problem
    uses Cells {
  if count < 2 { fail :too_few_slots }
  if first < 0 or first > store.slot_count() - count { fail :no_such_slot }

  var log = ReadingLog { first, last: first + count - 1, newest: none }
  if log.highest(store) is some((slot, found)) {
    log.newest = Newest { number: found.number, slot }
  }

  log
}

// Gives a reading the next number, and writes it to the first slot after the newest reading's that
// will take it. A slot that refuses may lose its old reading.
pub fn ReadingLog.append(edit self, edit store: Store, reading: Reading) -> Appended fails Problem
    uses Cells {
  if not @fits(store) { fail :no_such_slot }
  number = Number.of((@newest?.number else 0) + 1) else fail :out_of_numbers

  for turn in 0..@count() - Int(@newest is not none) {
    slot = @slot_at(turn)
    record = readings.pack(Numbered { number, reading }, @place(slot))

    // The slot exists, so this can only be a refusal.
    receipt = store.write(slot, record) catch _ { continue }
    @newest = Newest { number, slot }
    return Appended { number, slot, receipt }
  }

  fail :no_room
}

// The highest-numbered reading that still reads back. It reads each of the log's slots.
pub fn ReadingLog.latest(self, store: Store) -> Numbered? fails Problem uses Cells {
  if not @fits(store) { fail :no_such_slot }
  (_, found) = try @highest(store)
  found
}

// Every reading with a higher number than this that still reads back, in rising order.
pub fn ReadingLog.list_after(self, store: Store, number: Int) -> List<Numbered> fails Problem
    uses Cells {
  if not @fits(store) { fail :no_such_slot }

  var list = List<Numbered>()
  for slot in @first..@last + 1 {
    if @read(store, slot) is some(found) and found.number > number { list.push(found) }
  }

  // A slot that refused keeps an older reading than its neighbors, so their order isn't enough.
  list.sort_by_int(found => found.number)
  list
}

fn ReadingLog.count(self) -> Int { @last - @first + 1 }

fn ReadingLog.fits(self, store: Store) -> Bool { @last < store.slot_count() }

fn ReadingLog.place(self, slot: Slot) -> Place { Place { first: @first, last: @last, slot } }

// The slot that an append tries after this many refusals.
fn ReadingLog.slot_at(self, turn: Int) -> Slot {
  proved require 0 <= turn < @count()

  slot = (@newest?.slot else @last) + 1 + turn
  if slot > @last { slot - @count() } else { slot }
}

// The highest-numbered reading, and its slot.
fn ReadingLog.highest(self, store: Store) -> (Slot, Numbered)? {
  var best: (Slot, Numbered)? = none
  for slot in @first..@last + 1 {
    found = @read(store, slot) else continue
    if best is some((_, other)) and other.number >= found.number { continue }
    best = (slot, found)
  }

  best
}

fn ReadingLog.read(self, store: Store, slot: Slot) -> Numbered? {
  proved require slot < store.slot_count()

  // The slot exists, so this can only be damage.
  record = store.read(slot) catch _ { return none }
  readings.unpack(record, @place(slot))
}
