// Keeps records in memory whose cells are getting stuck.
//
// A store has a fixed number of slots, each of which holds one record. Slot n starts in row n, and
// the rows after those are spares. When a row can't hold a record, its slot moves to the first
// free spare. Every row says which slot it holds, and a later row outranks an earlier one, so the
// cells alone say where each record is, even if a retired row is frozen with an old copy.

pub module

part terms/placing, terms/recovery, proofs/store

import ./bits { Bits }
import ./cells { Cells }
import ./codec { Entry, Slot }
import ./device/marks
import ./device/probes
import ./device/rows
import ./device/steps
import ./terms/cutting { may_write }

pub const record_size = codec.record_size

pub type Record = codec.Record
pub type SlotCount = Int where 0 <= it <= codec.max_slots

pub table Problem | message: Str {
  too_few_rows    | "the memory has fewer rows than slots"
  no_such_slot    | "there's no such slot"
  no_such_row     | "there's no such row"
  damaged         | "the record was damaged when a cell failed"
  no_room         | "no row can hold the record, so the slot keeps its old one"
  record_lost     | "no row can hold the record, and the slot's old one is lost"
}

Problem is Shown {
  fn text(self) -> Text { @message }
}

// What a successful write did.
pub data Receipt { row: u32, pointers_spent: Int, rows_retired: Int }

// What a row is used for, and how worn it is. A reserved row was found with the record of a slot
// beyond the store's count.
pub type Health = in_use(Slot, Wear) | spare(Wear) | retired | reserved

pub data Wear {
  stuck_cells: Int,
  pointers_spent: Int,

  // How many more cells can stick, anywhere and at any values, with every record still sure to fit.
  // It's none if some records may not fit already.
  tolerance: Size?,
}

// All of this is worked out again by `open`, and none of it says which cells are bad.
pub type Store {
  row_of: List<u32>,

  // For each row of the memory, whether a slot may move there.
  is_free: List<Bool>,

  // The rows in which `open` found a record of a slot beyond its count.
  reserved: Set<u32>,
} where row_of.size <= codec.max_slots and row_of.size <= is_free.size <= u32.max_value()
  // No two slots share a row, and no slot's row will be given out as a spare.
  claim every row in 0..@row_of.size { not @is_free[row] }
  claim every row in @row_of { row < @is_free.size and not @is_free[row] }
  claim every slot in 0..@row_of.size {
    every other in 0..slot { @row_of[other] != @row_of[slot] }
  }
  // A slot is in its own row or a spare, which is where `open` looks for it.
  claim every slot, row in @row_of { row == slot or row >= @row_of.size }
  claim every method {
    @row_of.size == old @row_of.size and @freed_nothing(old self)
  }
  // A reserved row stays so, and counts as dropped.
  claim every method { identical(@reserved, old @reserved) }
  claim every row in @reserved { @has_dropped(row) }
  // No call lets a spare outrank a slot's row, unless that spare couldn't be erased.
  claim every pub method { @made_no_rival() }
  claim every pub method { @moved_past_rivals(old self) }
  // A row that has been dropped is never used or written again.
  claim every method {
    every row: u32 {
      if (old self).has_dropped(row) { @has_dropped(row) }
    }
  }
  claim every pub method {
    before Cells.write(row, _) { not (old self).has_dropped(row) }
  }

// Fills every slot with zeros, whatever the memory held. Rows that were retired stay retired. If
// no row will do for some slot, it fills the others, and then fails with `:record_lost`.
pub fn Store.format(slot_count: SlotCount) -> Store fails Problem uses Cells {
  for row in u32(slot_count)..Cells.row_count() {
    // An entry that can't be erased is found by `open`, and then outranked like any old copy.
    if not marks.is_marked_retired(Cells.read(row)) { _ = rows.erase(row, bits.zeros) }
  }

  var store = Store.open(slot_count), is_any_lost = false
  for slot in 0..slot_count {
    // `open` has just given the slot the last row that claims it, so no later row is a rival.
    row = store.row_of[slot]
    entry = Entry { slot, record: [0; record_size] }
    _ = store.overwrite(row, entry, before: Cells.read(row), earliest: row) catch _ {
      _ = retire(row)  // What it kept may not be the slot's last record, and is meant to go anyway.
      is_any_lost = true
    }
  }

  if is_any_lost { fail :record_lost }
  store
}

// Finds the records in memory that was formatted with `slot_count` slots, or with more, in which
// case it reserves the rows of the others' records. It writes only to spares that hold no entry.
pub fn Store.open(slot_count: SlotCount) -> Store fails Problem uses Cells {
  claim never uses Cells.write except [steps.write_and_read]

  // No cut can leave a row with an entry that it didn't have.
  claim before Cells.write(row, sent) { may_write(row, sent, none) }
  claim before Cells.write(row, _) {
    row >= slot_count
      and any Cells.read(target) returned held { target == row and codec.decode(held) is none }
  }

  claim if fails {
    fails :too_few_rows and any Cells.row_count returned count { count < slot_count }
  }

  claim if succeeds {
    result.row_of.size == slot_count and has_rows(result.row_count())
  }

  // Every spare is free unless it holds an entry or is retired.
  claim if succeeds {
    every row in u32(slot_count)..result.row_count() { result.is_free[row] or is_spoken_for(row) }
  }

  // If too few slots are given, this store will never use or write a missing slot's row.
  claim if succeeds {
    every row in u32(slot_count)..result.row_count() {
      if was_left_with_slot_from(slot_count, row) { result.has_dropped(row) }
    }
  }

  // Those are the rows that it reserves.
  claim if succeeds {
    every row: u32 {
      result.reserved.has(row) == was_left_with_slot_from(slot_count, row)
    }
  }

  // It finds each record that an earlier store held.
  claim every memory: List<Bits> {
    if succeeds and reads_as(memory) and has_rows(memory.size) {
      every earlier: Store {
        every entry: Entry {
          if earlier.slot_count() == slot_count
              and earlier.holds(entry, memory)
              and earlier.is_unrivaled(entry.slot, memory) {
            result.holds(entry, memory) and result.is_unrivaled(entry.slot, memory)
          }
        }
      }
    }
  }

  row_count = Cells.row_count()
  if slot_count > row_count { fail :too_few_rows }

  var row_of = List.filled_by(slot_count, slot => u32(slot))
  var is_free = List.filled(row_count, false), reserved = Set<u32>()
  var is_later_row_used = false
  for row in reverse u32(slot_count)..row_count {
    invariant every slot, used in row_of {
      used == slot or (row <= used < row_count and not is_free[used])
    }

    invariant every spare in row..row_count {
      last Cells.read(spare) returned held and not outranks(spare, held, row_of)
    }

    invariant every slot, used in row_of {
      used == slot or (last Cells.read(used) returned held and is_for(slot, held))
    }

    invariant every spare in reserved { row <= spare < row_count and not is_free[spare] }
    invariant every spare: u32 {
      reserved.has(spare) == was_left_with_slot_from(slot_count, spare)
    }

    match probes.survey(row, may_be_dead: is_later_row_used) {
      :holds(entry) => {
        if entry.slot < slot_count {
          row_of[entry.slot] = max(row_of[entry.slot], row)
        } else {
          reserved.add(row)
        }

        is_later_row_used = true
      }
      :free => is_free[row] = true
      :retired => {}
    }
  }

  prove every memory: List<Bits> {
    if reads_as(memory) and has_rows(memory.size) { is_rebuilt(row_of, memory) }
  }

  Store { row_of, is_free, reserved }
}

pub fn Store.slot_count(self) -> Size { @row_of.size }

fn Store.row_count(self) -> u32 { u32(@is_free.size) }

// Reads one row, and writes nothing.
pub fn Store.read(self, slot: Int) -> Record fails Problem uses Cells {
  claim Cells.write never called and Cells.read.calls.size <= 1
  claim if succeeds {
    last Cells.read(@row_of[slot]) returned held
      and codec.decode(held) is some(entry)
      and entry.slot == slot
      and entry.record == result
  }

  claim every memory: List<Bits> {
    every entry: Entry {
      if entry.slot == slot and @holds(entry, memory) and reads_as(memory) {
        succeeds and result == entry.record
      }
    }
  }

  row = @row_of.get(slot) else fail :no_such_slot
  entry = codec.decode(Cells.read(row)) else fail :damaged
  if entry.slot != slot { fail :damaged }
  entry.record
}

// Replaces a slot's record. It returns only once the record has been read back, and every row that
// couldn't hold it has been retired.
pub fn Store.write(edit self, slot: Int, record: Record) -> Receipt fails Problem uses Cells {
  spec is_slot = 0 <= slot < old @row_of.size
  spec entry = Entry { slot, record }
  spec home = old @row_of[slot]

  // Other slots stay where they are, and their rows aren't touched.
  claim @row_of.size == old @row_of.size
  claim every other, row in old @row_of { other == slot or @row_of[other] == row }
  claim before Cells.write(target, _) {
    every other, row in old @row_of { other == slot or row != target }
  }

  // Every write is read back, so a row's last read is also what's left there.
  claim never uses Cells.write except [steps.write_and_read]

  // No cut can give a row any entry but this one, or the slot's own row the one that it began with.
  claim before Cells.write(row, sent) {
    may_write(row, sent, entry) or (row == home and may_write(row, sent, first_entry_read()))
  }

  // The slot's row is one where the record was put and read back, and then left alone.
  claim if succeeds { @row_of[slot] == result.row and @has_put(entry, result) }

  // By then, every row that couldn't hold it has been retired.
  claim if succeeds and result.row != home { marks.is_retired(home) and @has_dropped(home) }
  claim if is_slot { @gave_up_no_good_spare(entry, old self) }

  // No row that it wrote outranks a slot's, unless it couldn't be erased.
  claim @accounts_for_writes()

  // The record can be read.
  claim every now: List<Bits> {
    if succeeds and reads_as(now) { @holds(entry, now) }
  }

  // It's the one that `open` would find, whichever cells had failed before the call.
  claim every now: List<Bits> {
    if succeeds and reads_as(now) and now.size == @row_count() { @is_unrivaled(slot, now) }
  }

  // No other record is harmed, and nor is the old one if there's no room.
  claim every kept: Entry {
    if kept.slot != slot { @still_holds(kept, old self) }
  }

  claim every kept: Entry {
    if kept.slot == slot and fails :no_room { @still_holds(kept, old self) }
  }

  // The old record is only given up if its row can no longer hold even that.
  claim every earlier: List<Bits> {
    every kept: Entry {
      if fails :record_lost
          and began_with(earlier)
          and kept.slot == slot
          and (old self).holds(kept, earlier) {
        rows.cannot_hold(home, kept)
      }
    }
  }

  // It takes the first row that will do, and is only refused if there's none.
  claim (fails :no_such_slot) == not is_slot
  claim if is_slot and (fails or result.row != home) {
    (old self).was_outranked(slot, home) or is_no_use(home, entry)
  }

  claim if is_slot and (fails or result.row != home) {
    @tried_spares_before(if succeeds { result.row } else { @row_count() }, slot, old self)
  }

  claim if is_slot and fails { fails :no_room or fails :record_lost }

  // A row that can hold the record isn't retired.
  claim before rows.erase(row, pattern) {
    pattern == bits.zeros
      or (is_slot
        and (is_no_use(row, entry) or (row == home and (old self).was_outranked(slot, home))))
  }

  row = @row_of.get(slot) else fail :no_such_slot
  before = Cells.read(row)
  earliest = @clear_rivals(slot)
  prove row >= earliest or (old self).was_outranked(slot, row)
  @overwrite(row, Entry { slot, record }, before, earliest)
}

// Tests every cell of a row, and reports its remaining tolerance. That wears the row as much as two
// writes that change every cell. If it wears one out, the record is written again, which can retire
// the row, or fail as any write can. It leaves a retired or reserved row alone.
pub fn Store.inspect(edit self, row: u32) -> Health fails Problem uses Cells {
  claim never uses Cells.write except [steps.write_and_read]

  // No cut can give a row any entry but the one that this row began with.
  claim before Cells.write(target, sent) { may_write(target, sent, first_entry_read()) }

  // Every record is kept, unless it was in this row and is reported lost.
  claim every kept: Entry {
    if (old @row_of).get(kept.slot) != row { @still_holds(kept, old self) }
  }

  claim every kept: Entry {
    if (old @row_of).get(kept.slot) == row and not fails :record_lost {
      @still_holds(kept, old self)
    }
  }

  // That only happens if the row can no longer hold it.
  claim every earlier: List<Bits> {
    if fails :record_lost and began_with(earlier) {
      earlier.get(row) is some(held)
        and codec.decode(held) is some(kept)
        and rows.cannot_hold(row, kept)
    }
  }

  // It reports just the reserved rows as that, and writes nothing for them.
  claim (succeeds and result == :reserved) == @reserved.has(row)
  claim if @reserved.has(row) { Cells.write never called }

  if row >= @row_count() { fail :no_such_row }
  if @reserved.has(row) { return :reserved }

  before = Cells.read(row)
  if marks.is_marked_retired(before) { return :retired }

  // A retired row can be too worn to show its mark.
  slot = @slot_in(row, before)
  if slot is none and not @is_free[row] { return :retired }

  stuck = probes.probe(row, before)
  pointers_spent = @mend(row, before) else return :retired
  wear = Wear {
    stuck_cells: stuck.cells.count(),
    pointers_spent,
    tolerance: codec.tolerance(stuck),
  }

  if slot is some(owner) { :in_use(owner, wear) } else { :spare(wear) }
}

// How many rows are not in use, reserved or retired. It reads each of them.
pub fn Store.spares_left(self) -> Int uses Cells {
  var count = 0
  for row in u32(@row_of.size)..@row_count() {
    count += Int(@is_free[row] and not marks.is_marked_retired(Cells.read(row)))
  }

  count
}

// The slot that a row is being used for.
fn Store.slot_in(self, row: u32, held: Bits) -> Slot? {
  if @is_free[row] { return none }
  if codec.decode(held) is some(entry) and @row_of.get(entry.slot) == row { return entry.slot }
  try @row_of.find(row)
}

// Undoes any harm that a probe did to a row which held `before`. Returns how many pointers the row
// now spends, or none if it has gone out of use.
fn Store.mend(edit self, row: u32, before: Bits) -> Int? fails Problem {
  spec is_home = codec.decode(before) is some(entry) and (old @row_of).get(entry.slot) == row

  claim before Cells.write(target, sent) { may_write(target, sent, codec.decode(before)) }
  claim (old self).only_wrote_spares_and(row)
  claim @accounts_for_writes()
  claim every slot, used in @row_of { (old @row_of).get(slot) == used or @saw_no_rival(slot, used) }
  claim @accounts_for_read(row) or was_left_with(row, codec.decode(before))
  claim every slot, used in old @row_of { used == row or @row_of[slot] == used }
  claim if codec.decode(before) is some(entry) and is_home and not fails :record_lost {
    was_left_with(@row_of[entry.slot], entry)
  }

  claim if fails :record_lost {
    codec.decode(before) is some(entry) and rows.cannot_hold(row, entry)
  }

  held = codec.decode(before)
  if Cells.read(row) == before {
    return if held is none { 0 } else { codec.pointers_spent(before) }
  }

  // What the probe left may pass the check, so it mustn't be taken for the old record.
  if held is some(entry) and @row_of.get(entry.slot) == row {
    earliest = @clear_rivals(entry.slot)
    receipt = @overwrite(row, entry, before, earliest)
    return if receipt.row == row { receipt.pointers_spent } else { none }
  }

  was_free = @is_free[row]
  _ = @erase(row)
  if was_free and not @is_free[row] { none } else { 0 }
}

// A slot's rivals are the other rows that `open` could take for its own: old copies that froze, and
// rows that failing cells have turned into its entries. This erases those that are in free spares,
// and returns the last of the others, or 0 if there are none.
fn Store.clear_rivals(edit self, slot: Slot) -> u32 {
  proved require slot < @row_of.size
  claim before Cells.write(row, sent) { may_write(row, sent, none) }
  claim @only_erased_spares(old self)
  claim @saw_no_rival(slot, result)
  claim every row in u32(0)..result { (old self).was_outranked(slot, row) }

  for row in reverse u32(@row_of.size)..@row_count() {
    invariant every Cells.write(target, _) returned _ { target >= row }
    invariant @saw_no_rival(slot, Int(row) - 1)

    if row == @row_of[slot] or not is_for(slot, Cells.read(row)) { continue }
    if not @is_free[row] or @erase(row)?.slot == slot { return row }
  }

  u32(0)
}

fn is_for(slot: Int, held: Bits) -> Bool { codec.decode(held)?.slot == slot }

// Puts an entry in its slot's row, or else in a spare, but in no row before `earliest`. `before` is
// what the slot's row held while it had the last record, and is what to go back to if no row will
// do.
fn Store.overwrite(edit self, row: u32, entry: Entry, before: Bits, earliest: u32) -> Receipt
    fails Problem {
  proved require @row_of.get(entry.slot) == row
  claim before Cells.write(target, sent) {
    may_write(target, sent, entry) or (target == row and may_write(row, sent, codec.decode(before)))
  }

  claim @row_of == (old @row_of).with_item_at(entry.slot, if succeeds { result.row } else { row })
  claim (old self).only_touched_spares_and(row)
  claim @gave_up_no_good_spare(entry, old self)
  claim @tried_spares(earliest, if succeeds { result.row } else { @row_count() }, entry.slot)
    or (succeeds and result.row == row)
  claim @accounts_for_all() and @accounts_for_read(row)
  claim if succeeds { left_no_rival_after(result.row, row, entry.slot) }
  claim if succeeds { @has_put(entry, result) and result.row >= earliest }
  claim if succeeds and result.row != row { (old @is_free)[result.row] and marks.is_retired(row) }
  claim if fails or result.row != row {
    row < earliest or marks.is_marked_retired(before) or rows.cannot_hold(row, entry)
  }

  claim if fails { fails :no_room or fails :record_lost }
  claim if fails :no_room { was_left_with(row, codec.decode(before)) }
  claim if fails :record_lost and codec.decode(before) is some(kept) and kept.slot == entry.slot {
    rows.cannot_hold(row, kept)
  }

  is_retired = marks.is_marked_retired(before)
  if not is_retired and row >= earliest and rows.put(row, entry) is some(held) {
    return Receipt { row, pointers_spent: codec.pointers_spent(held), rows_retired: 0 }
  }

  if @move(entry, earliest) is some(receipt) { return receipt }

  // No spare will do. The row may have been overwritten, erased or even retired by now, so the old
  // record is put back, and the slot only loses its row if that can't be done.
  if codec.decode(before) is some(kept) and kept.slot == entry.slot {
    if rows.restore(row, before, kept) { fail :no_room }
  }

  _ = retire(row)
  fail :record_lost
}

// Puts an entry in the first spare from `earliest` on that can hold it, and retires the row that
// its slot has left. If no spare will do, that row may have been vacated all the same.
fn Store.move(edit self, entry: Entry, earliest: u32) -> Receipt? {
  spec home = old @row_of[entry.slot]

  proved require entry.slot < @row_of.size
  claim before Cells.write(row, sent) { may_write(row, sent, entry) }
  claim (old self).only_touched_spares_and(home)
  claim @gave_up_no_good_spare(entry, old self)
  claim @tried_spares(earliest, result?.row else @row_count(), entry.slot)
  claim @accounts_for_all()
  claim if result is some(receipt) { left_no_rival_after(receipt.row, home, entry.slot) }
  claim if result is none { @row_of == old @row_of }
  claim if result is some(receipt) {
    @row_of == (old @row_of).with_item_at(entry.slot, receipt.row)
      and receipt.row >= earliest
      and (old @is_free)[receipt.row]
      and @has_put(entry, receipt)
  }

  claim if result is not none { marks.is_retired(home) and @accounts_for_read(home) }

  left = @row_of[entry.slot]
  first = try @first_free(max(earliest, u32(@row_of.size)))
  early = vacate(left, first)

  // An old copy that's frozen would outrank the spares before it, so they're kept for other slots.
  start = if early?.frozen?.slot == entry.slot { left } else { first }
  receipt = try @take_spare(entry, start)

  retirement = early else retire(left)
  Receipt { ..receipt, rows_retired: receipt.rows_retired + Int(retirement.is_new) }
}

fn Store.first_free(self, start: u32) -> u32? { start + u32(try @is_free[start..].find(true)) }

// Makes it safe for a slot to leave its row for this spare or a later one, whenever the power is
// cut. Retiring the row usually waits until a spare has the entry, since the slot needs it back if
// none will do. This returns the retirement if it couldn't wait.
fn vacate(row: u32, spare: u32) -> Retirement? {
  // If the row kept the old record, a later cut in the spare would bring that back. So it's erased,
  // with as little change as will do.
  _ = rows.erase(row, Cells.read(row))

  // It also outranks any earlier spare, so it has to go before one of those is tried. Otherwise a
  // cut could hide the entry in that spare, to turn up long after.
  if spare < row { retire(row) } else { none }
}

// Gives an entry's slot the first free spare from `start` on that can hold it, and retires those
// that can't. It doesn't touch the row that the slot leaves.
fn Store.take_spare(edit self, entry: Entry, start: u32) -> Receipt? {
  proved require entry.slot < @row_of.size
  claim before Cells.write(row, sent) { may_write(row, sent, entry) }
  claim every row: u32 { not was_touched(row) or (old @is_free).get(row) == true }
  claim @gave_up_no_good_spare(entry, old self)
  claim every row in start..(result?.row else @row_count()) { @is_free.get(row) != true }
  claim every row: u32 { not was_touched(row) or result?.row == row or is_erased(row) }
  claim if result is none { @row_of == old @row_of }
  claim if result is some(receipt) {
    @row_of == (old @row_of).with_item_at(entry.slot, receipt.row)
      and receipt.row >= start
      and (old @is_free)[receipt.row]
      and @has_put(entry, receipt)
      and every Cells.read(target) returned _ { target <= receipt.row }
  }

  var rows_retired = 0
  for row in start..@row_count() {
    invariant every untried in row..@row_count() { @is_free[untried] == (old @is_free)[untried] }
    invariant every other: u32 {
      not was_touched(other)
        or (other < row and (old @is_free).get(other) == true and is_erased(other))
    }

    invariant @gave_up_no_good_spare(entry, old self)

    if not @is_free[row] { continue }

    @is_free[row] = false
    if not marks.is_marked_retired(Cells.read(row)) and rows.put(row, entry) is some(held) {
      @row_of[entry.slot] = row
      return Receipt { row, pointers_spent: codec.pointers_spent(held), rows_retired }
    }

    rows_retired += Int(retire(row).is_new)
  }

  none
}

// Whether a row had yet to be marked, and the entry that's frozen there, if it couldn't be erased.
data Retirement { is_new: Bool, frozen: Entry? }

fn retire(row: u32) -> Retirement {
  claim before Cells.write(target, sent) { may_write(target, sent, none) }
  claim marks.is_retired(row) and steps.only_touches(row) and is_erased(row)
  claim was_left_with(row, result.frozen)

  if marks.is_marked_retired(Cells.read(row)) { return Retirement { is_new: false, frozen: none } }
  Retirement { is_new: true, frozen: rows.erase(row, marks.retired_mark) }
}

// Blanks a row. If it's frozen with an entry, this returns that, and no slot may move there.
fn Store.erase(edit self, row: u32) -> Entry? {
  claim before Cells.write(target, sent) { may_write(target, sent, none) }
  claim is_erased(row) and steps.only_touches(row) and @row_of == old @row_of

  frozen = try rows.erase(row, bits.zeros)
  @is_free[row] = false
  frozen
}
