// Keeps records in memory whose cells are getting stuck.
//
// A store has a fixed number of slots, each of which holds one record. Slot n starts in row n, and
// the rows after those are spares. When a row can't hold a record, its slot moves to the next
// spare. Every row says which slot it holds, and a later row outranks an earlier one, so the cells
// alone say where each record is, even if a retired row is frozen with an old copy.

pub module

import ./bits { Bits }
import ./cells { Cells }
import ./codec { Entry, Slot }
import ./device/rows

pub const record_size = codec.record_size

pub type Record = codec.Record
pub type SlotCount = Int where 0 <= it <= codec.max_slots

pub table Problem | message: Str {
  too_few_rows    | "the memory has fewer rows than slots"
  no_such_slot    | "there's no such slot"
  no_such_row     | "there's no such row"
  damaged         | "the record was damaged when a cell failed"
  no_room         | "no row can hold the record, so the slot keeps its old one"
  record_lost     | "no row can hold the record, and the slot's old one is lost"
}

Problem is Shown {
  fn text(self) -> Text { @message }
}

// What a successful write did.
pub data Receipt { row: u32, pointers_spent: Int, rows_retired: Int }

// What a row is used for, and how worn it is.
pub type Health = in_use(Slot, Wear) | spare(Wear) | retired

pub data Wear {
  stuck_cells: Int,
  pointers_spent: Int,

  // How many more cells can stick, anywhere and at any values, with every record still sure to fit.
  // It's none if some records may not fit already.
  tolerance: Size?,
}

// All of this is worked out again by `open`, and none of it says which cells are bad.
pub type Store {
  row_of: List<u32>,
  next_spare: u32,

  // Slots that a later row claims, because it froze with an entry of theirs that we didn't put
  // there. They have to move past it before another write is acknowledged.
  outranked: Set<Slot> = Set(),
} where row_of.size <= codec.max_slots
  // No two slots share a row, and no slot's row will be given out as a spare.
  claim @row_of.size <= @next_spare
  claim every row in @row_of { row < @next_spare }
  claim every slot in 0..@row_of.size {
    every other in 0..slot { @row_of[other] != @row_of[slot] }
  }
  // A row that has been dropped is never used or written again.
  claim every method {
    every row: u32 {
      if (old self).has_dropped(row) { @has_dropped(row) }
    }
  }
  claim every pub method {
    before Cells.write(row, _) { not (old self).has_dropped(row) }
  }

// Fills every slot with zeros, whatever the memory held. Rows that were retired stay retired.
pub fn Store.format(slot_count: SlotCount) -> Store fails Problem uses Cells {
  for row in u32(slot_count)..Cells.row_count() {
    // An entry that can't be erased is found by `open`, and then outranked like any old copy.
    if not rows.is_marked_retired(Cells.read(row)) { _ = rows.erase(row, bits.zeros) }
  }

  var store = Store.open(slot_count)
  for slot in 0..slot_count { _ = store.write(slot, [0; record_size]) }
  store
}

// Finds the records in memory that was formatted with the same `slot_count`. It writes only to
// spares that are neither blank, retired nor readable.
pub fn Store.open(slot_count: SlotCount) -> Store fails Problem uses Cells {
  if slot_count > Cells.row_count() { fail :too_few_rows }

  var row_of = List.filled_by(slot_count, slot => u32(slot)), next_spare = u32(slot_count)
  for row in u32(slot_count)..Cells.row_count() {
    if entry_in_spare(row) is some(entry) and entry.slot < slot_count {
      row_of[entry.slot] = row
      next_spare = row + 1
    }
  }

  Store { row_of, next_spare }
}

// A damaged entry is erased. Otherwise one more failure could make it pass its check again, and it
// would outrank whatever its slot had been given since.
fn entry_in_spare(row: u32) -> Entry? {
  held = Cells.read(row)
  if held.is_empty() or rows.is_marked_retired(held) { return none }
  codec.decode(held) else rows.erase(row, bits.zeros)
}

pub fn Store.slot_count(self) -> Size { @row_of.size }

// Reads one row, and writes nothing.
pub fn Store.read(self, slot: Int) -> Record fails Problem uses Cells {
  claim Cells.write never called and Cells.read.calls.size <= 1
  claim if succeeds {
    last Cells.read(@row_of[slot]) returned held
      and codec.decode(held) is some(entry)
      and entry.slot == slot
      and entry.record == result
  }

  row = @row_of.get(slot) else fail :no_such_slot
  entry = codec.decode(Cells.read(row)) else fail :damaged
  if entry.slot != slot { fail :damaged }
  entry.record
}

// Replaces a slot's record. It returns only once the record has been read back, and every row that
// couldn't hold it has been retired.
pub fn Store.write(edit self, slot: Int, record: Record) -> Receipt fails Problem uses Cells {
  spec is_slot = 0 <= slot < old @row_of.size
  spec entry = Entry { slot, record }
  spec home = old @row_of[slot]
  spec is_outranked = (old @outranked).has(slot)

  // Other slots stay where they are, and their rows aren't touched.
  claim @row_of.size == old @row_of.size
  claim every other, row in old @row_of { other == slot or @row_of[other] == row }
  claim before Cells.write(target, _) {
    every other, row in old @row_of { other == slot or row != target }
  }

  // Every write is read back, so a row's last read is also what's left there.
  claim never uses Cells.write except [rows.write_and_read]

  // The slot's row is one where the record was put and read back, and then left alone.
  claim if succeeds {
    @row_of[slot] == result.row and any rows.put(target, stored) returned some(_) {
      target == result.row and stored.slot == slot and stored.record == record
    }
  }

  claim after rows.put(target, _) returned some(_) { Cells.write(target) never called }

  // By then, every row that couldn't hold it has been retired.
  claim if succeeds {
    after rows.put(target, _) returned none { Store.retire(row: target) returned _ }
  }

  claim every row in old @next_spare..@next_spare {
    (succeeds and row == result.row) or (rows.is_retired(row) and @has_dropped(row))
  }

  claim if succeeds and result.row != home { rows.is_retired(home) and @has_dropped(home) }

  // It spends no more pointers than the row's stuck cells call for.
  claim if succeeds { rows.needs(result.pointers_spent, result.row, entry) }

  // It takes the first row that will do, and is only refused if there's none.
  claim (fails :no_such_slot) == not is_slot
  claim if is_slot and (fails or result.row != home) { is_outranked or is_no_use(home, entry) }
  claim if is_slot {
    every row in old @next_spare..@next_spare {
      (succeeds and row == result.row) or is_no_use(row, entry)
    }
  }

  claim if is_slot and fails {
    any Cells.row_count returned count { @next_spare >= count }
  }

  // A row that can hold the record isn't retired.
  claim before rows.erase(row, _) {
    is_slot and (is_no_use(row, entry) or (row == home and is_outranked))
  }

  row = @row_of.get(slot) else fail :no_such_slot
  @overwrite(row, Entry { slot, record }, before: Cells.read(row))
}

// Tests every cell of a row, and reports its remaining tolerance. That wears the row as much as two
// writes that change every cell. If it wears one out, the record is written again, which can retire
// the row, or fail as any write can.
pub fn Store.inspect(edit self, row: u32) -> Health fails Problem uses Cells {
  claim never uses Cells.write except [rows.write_and_read]

  if row >= Cells.row_count() { fail :no_such_row }
  before = Cells.read(row)
  if rows.is_marked_retired(before) { return :retired }

  // A retired row can be too worn to show its mark.
  slot = @slot_in(row, before)
  if slot is none and row < @next_spare { return :retired }

  stuck = rows.probe(row, before)
  if Cells.read(row) != before {
    if codec.decode(before) is some(entry) and entry.slot == slot {
      // What the probe left may pass the check, so it mustn't be taken for the old record.
      if @overwrite(row, entry, before).row != row { return :retired }
    } else {
      @erase(row, bits.zeros)
      if slot is none and row < @next_spare { return :retired }
    }
  }

  held = Cells.read(row)
  wear = Wear {
    stuck_cells: stuck.cells.count(),
    pointers_spent: if codec.decode(held) is none { 0 } else { codec.pointers_spent(held) },
    tolerance: codec.tolerance(stuck),
  }

  if slot is some(owner) { :in_use(owner, wear) } else { :spare(wear) }
}

// How many rows are neither in use nor retired. It reads each of them.
pub fn Store.spares_left(self) -> Int uses Cells {
  var count = 0
  for row in @next_spare..Cells.row_count() {
    count += Int(not rows.is_marked_retired(Cells.read(row)))
  }

  count
}

// The slot that a row is being used for.
fn Store.slot_in(self, row: u32, held: Bits) -> Slot? {
  if row >= @next_spare { return none }
  if codec.decode(held) is some(entry) and @row_of.get(entry.slot) == row { return entry.slot }
  try @row_of.find(row)
}

// Puts an entry in its slot's row, or else in a spare. `before` is what that row held while it had
// the slot's last record, and is what to go back to if no row will do.
fn Store.overwrite(edit self, row: u32, entry: Entry, before: Bits) -> Receipt fails Problem {
  claim if row < old @next_spare {
    every spare in old @next_spare..@next_spare {
      (succeeds and spare == result.row) or rows.is_retired(spare)
    }
  }

  is_usable = not rows.is_marked_retired(before) and not @outranked.has(entry.slot)
  if is_usable and rows.put(row, entry) is some(held) {
    return Receipt { row, pointers_spent: codec.pointers_spent(held), rows_retired: 0 }
  }

  if @move(entry) is some(receipt) { return receipt }

  // The row isn't retired while it has the only copy of the old record.
  if codec.decode(before) is some(kept) and kept.slot == entry.slot {
    if rows.restore(row, before, kept) { fail :no_room }
  }

  _ = @retire(row)
  fail :record_lost
}

// Puts an entry in the first spare that can hold it, and then retires the row that its slot has
// left.
fn Store.move(edit self, entry: Entry) -> Receipt? {
  claim every row in old @next_spare..@next_spare {
    (result is some(receipt) and row == receipt.row) or rows.is_retired(row)
  }

  claim every row in old @next_spare..@next_spare {
    (result is some(receipt) and row == receipt.row) or is_no_use(row, entry)
  }

  claim if result is some(receipt) {
    @row_of == (old @row_of).with_item_at(entry.slot, receipt.row)
      and old @next_spare <= receipt.row
      and @next_spare == receipt.row + 1
      and rows.is_retired(old @row_of[entry.slot])
  } else {
    @row_of == old @row_of and @next_spare >= old @next_spare
  }

  var rows_retired = 0
  for row in @next_spare..Cells.row_count() {
    invariant @next_spare == row
    invariant every passed in old @next_spare..row { rows.is_retired(passed) }
    invariant every passed in old @next_spare..row { is_no_use(passed, entry) }

    @next_spare = row + 1
    if rows.is_marked_retired(Cells.read(row)) { continue }

    if rows.put(row, entry) is some(held) {
      left = replace(edit @row_of[entry.slot], row)
      _ = @outranked.swap_remove(entry.slot)
      rows_retired += Int(@retire(left))
      return Receipt { row, pointers_spent: codec.pointers_spent(held), rows_retired }
    }

    rows_retired += Int(@retire(row))
  }

  none
}

// Marks a row as retired, and returns false if it already was.
fn Store.retire(edit self, row: u32) -> Bool {
  claim rows.is_retired(row) and rows.only_touches(row)
  claim @row_of == old @row_of
  claim if row < old @next_spare {
    @next_spare == old @next_spare
  } else {
    @next_spare >= old @next_spare
  }

  if rows.is_marked_retired(Cells.read(row)) { return false }
  @erase(row, rows.retired_mark)
  true
}

fn Store.erase(edit self, row: u32, pattern: Bits) {
  frozen = rows.erase(row, pattern) else return
  if row >= @row_of.size and @row_of.get(frozen.slot) is some(current) and current < row {
    @outranked.add(frozen.slot)

    // A spare before this row would be outranked too. `open` passes over those as well.
    @next_spare = max(@next_spare, row + 1)
  }
}

// The row was already retired, or its read-backs show that no encoding of the entry fits it.
spec fn is_no_use(row: u32, entry: Entry) -> Bool {
  (any Cells.read(target) returned held { target == row and rows.is_marked_retired(held) })
    or rows.cannot_hold(row, entry)
}

// The row is neither a slot's nor a spare.
spec fn Store.has_dropped(self, row: u32) -> Bool {
  row < @next_spare and every used in @row_of { used != row }
}
