// A log of numbered readings, which goes round a run of a store's slots to spread their wear.
//
// Each slot has one reading and its number, or a tombstone with just a number, and nothing else is
// stored. An append never writes the slot with the highest number, so a power cut can't take that.

pub module

part terms/logging

import ./cells { Cells }
import ./codec { Record, Slot }
import ./coding/readings { Contents, Place, Tombstone }
import ./stuckbits { Receipt, Store }

pub const reading_size = readings.reading_size
pub const max_number = readings.max_number

pub type Reading = readings.Reading
pub type Number = readings.Number
pub type Numbered = readings.Numbered

pub table Problem | message: Str {
  too_few_slots   | "a log needs two slots or more"
  no_such_slot    | "the log's slots aren't all in the store"
  no_room         | "every slot that the log could try refused the reading, or one couldn't be discarded"
  out_of_numbers  | "the log has used its last number"
}

Problem is Shown {
  fn text(self) -> Text { @message }
}

// What a successful append did. The receipt is from the write that took the reading.
pub data Appended { number: Number, slot: Slot, receipt: Receipt }

// Each call is given the store, so that its other slots can still be used.
pub type ReadingLog {
  first: Slot,
  last: Slot,

  // The last reading that was acknowledged, or its tombstone. It's remembered even if it no longer
  // reads back.
  newest: Stamp?,
} where first < last
  claim if @newest is some(newest) { @first <= newest.slot <= @last }

// A number, and the slot that has it on a reading or a tombstone.
data Stamp { number: Number, slot: Slot }

// What a search of the log's slots takes into account.
type Among = readings | readings_and_tombstones

// What became of a slot that was given a tombstone. If it refused, its old record is lost or kept.
type Burial = written | lost | kept

// Finds the log in the `count` slots from `first` on, which have to be the same each time. A slot
// with no reading counts as empty, so a new log needs no preparing. It writes nothing.
pub fn ReadingLog.open(store: Store, first: Int, count: Int) -> ReadingLog fails Problem
    uses Cells {
  claim Cells.write never called
  claim (fails :too_few_slots) == (count < 2)
  claim (fails :no_such_slot) == (count >= 2 and (first < 0 or first + count > store.slot_count()))
  claim if fails { fails :too_few_slots or fails :no_such_slot }
  claim if succeeds { result.first == first and result.count() == count }

  // It carries on from the highest number that reads back.
  claim if succeeds {
    result.read_every_slot() and result.saw_none_above(result.last_number())
  }

  // That may be on a tombstone, if it's on no reading.
  claim if succeeds { result.saw_head(result.newest) }

  if count < 2 { fail :too_few_slots }
  if first < 0 or first > store.slot_count() - count { fail :no_such_slot }

  log = ReadingLog { first, last: first + count - 1, newest: none }
  ReadingLog { ..log, newest: log.highest(store, :readings_and_tombstones)?.0 }
}

// Gives a reading the next number, and writes it to the first slot after the newest reading's that
// will take it. If that reading no longer reads back, it tries the slots that it would after a
// restart. A slot that refuses may lose its old reading.
pub fn ReadingLog.append(edit self, edit store: Store, reading: Reading) -> Appended fails Problem
    uses Cells {
  spec next = (old self).last_number() + 1
  spec fits = old @last < (old store).slot_count()

  // It goes by its newest reading or tombstone if that reads back, and else by the highest that
  // does.
  claim before Store.write(_, _, _) {
    last ReadingLog.slot_to_spare returned spared and (old self).may_spare(spared)
  }

  // Whatever the cells do, it never writes the row that has that, or a slot's outside the log.
  claim before Cells.write(row, _) {
    last ReadingLog.slot_to_spare returned spared and every slot: Int {
      if (old self).is_off_limits(slot, spared) { (old store).row(slot) != row }
    }
  }

  // It only makes ordinary writes, of this reading with the next number, to each slot in turn.
  claim never uses Cells except [Store.read, Store.write]
  claim before Store.write(_, slot, record) {
    last ReadingLog.slot_to_spare returned spared
      and slot == (old self).steps_after(spared, Store.write.calls.size + 1)
      and not (old self).is_off_limits(slot, spared)
      and readings.unpack(record, (old self).place(slot)) is some(sent)
      and sent.number == next
      and sent.reading == reading
  }

  // It stops at the first that succeeds, and only then is the number used.
  claim before Store.write(_, _, _) { not Store.write returned _ }
  claim @first == old @first and @last == old @last
  claim if succeeds {
    result.number == next
      and @newest == Stamp { number: result.number, slot: result.slot }
      and last Store.write(_, slot, _) returned receipt
      and slot == result.slot
      and receipt == result.receipt
  } else {
    @newest == old @newest and not Store.write returned _
  }

  // It only fails for want of room once it has tried every slot that it may.
  claim (fails :no_such_slot) == not fits
  claim (fails :out_of_numbers) == (fits and next > 4_294_967_295)
  claim if fails :no_room {
    last ReadingLog.slot_to_spare returned spared
      and Store.write.calls.size == if spared is none { @count() } else { @count() - 1 }
  }

  claim if fails and not fails :no_room {
    (fails :no_such_slot or fails :out_of_numbers) and Cells.write never called
  }

  if not @fits(store) { fail :no_such_slot }
  number = Number.of(@last_number() + 1) else fail :out_of_numbers

  spared = @slot_to_spare(store)
  for turn in 0..@count() - Int(spared is not none) {
    invariant every slot: Int {
      if @is_off_limits(slot, spared) { store.row(slot) == (old store).row(slot) }
    }

    slot = @slot_after(spared, turn)
    record = readings.pack(Numbered { number, reading }, @place(slot))

    // The slot exists, so this can only be a refusal.
    receipt = store.write(slot, record) catch _ { continue }
    @newest = Stamp { number, slot }
    return Appended { number, slot, receipt }
  }

  fail :no_room
}

// The highest-numbered reading that still reads back. It reads each of the log's slots.
pub fn ReadingLog.latest(self, store: Store) -> Numbered? fails Problem uses Cells {
  claim Cells.write never called
  claim fails == (@last >= store.slot_count())
  claim if succeeds {
    @read_every_slot() and @saw_none_above(result?.number else 0)
  }

  claim if succeeds and result is some(found) {
    any slot: Int { @saw(found, slot) }
  }

  if not @fits(store) { fail :no_such_slot }
  if @highest(store, :readings) is some((_, :reading(found))) { found } else { none }
}

// Every reading with a higher number than this that still reads back, in rising order.
pub fn ReadingLog.list_after(self, store: Store, number: Int) -> List<Numbered> fails Problem
    uses Cells {
  claim Cells.write never called
  claim fails == (@last >= store.slot_count())
  claim if succeeds { @read_every_slot() and @lists(result, number) }
  claim if succeeds {
    every at in 1..result.size { result[at - 1].number <= result[at].number }
  }

  if not @fits(store) { fail :no_such_slot }

  var list = List<Numbered>()
  for slot in @first..@last + 1 {
    if @read(store, slot) is some(:reading(found)) and found.number > number { list.push(found) }
  }

  // A slot that refused keeps an older reading than its neighbors, so their order isn't enough.
  list.sort_by_int(found => found.number)
  list
}

// Replaces each reading numbered this or lower with a tombstone, and returns how many there were.
// If one has to stay, it removes the others, and then fails with `:no_room`.
pub fn ReadingLog.discard_up_to(edit self, edit store: Store, number: Int) -> Int fails Problem
    uses Cells {
  spec fits = old @last < (old store).slot_count()

  // It only makes ordinary writes, which leave other slots' rows alone. Each is of a tombstone, to
  // one of its own slots that has no reading above the number.
  claim never uses Cells except [Store.read, Store.write]
  claim before Store.write(_, slot, record) {
    (old self).has_none_above(slot, number)
      and 1 <= (old self).tombstone_number(record, slot) <= number
  }

  // It writes the slot with the highest number last, and only once another has taken that number.
  claim before Store.write(_, slot, _) {
    last ReadingLog.highest(_, _, :readings_and_tombstones) returned some((head, _))
      and (slot != head.slot or (old self).has_backed_up(head))
      and not Store.write(_, head.slot) called
  }

  // It only succeeds once each reading that it found up to the number is overwritten or lost.
  claim if succeeds and number >= 1 { (old self).removed_all_up_to(number) }
  claim if succeeds and result == 0 { Store.write never called }

  claim @first == old @first and @last == old @last
  claim @last_number() >= (old self).last_number()
  claim (fails :no_such_slot) == not fits
  claim if not fits { Store.write never called }
  claim if fits and fails {
    fails :no_room and (Store.write failed _ or ReadingLog.back_up returned none)
  }

  if not @fits(store) { fail :no_such_slot }
  if number < 1 { return 0 }

  (head, contents) = @highest(store, :readings_and_tombstones) else return 0
  last_used = max(head.number, @last_number())
  tombstone = Tombstone { number: min(number, last_used), replaced_newest: false }

  var removed = 0, is_any_kept = false, backup: Slot? = none
  for slot in @first..@last + 1 {
    invariant @last_saw(head.slot, contents) and not Store.write(_, head.slot) called
    invariant if backup is some(other) {
      @first <= other <= @last and other != head.slot and @has_buried(other, tombstone.number)
    }

    invariant is_any_kept
      or every done in @first..slot { done == head.slot or @is_cleared(done, number) }
    invariant removed >= 0 and (removed > 0 or is_any_kept or Store.write never called)
    invariant not is_any_kept or Store.write failed _

    if slot == head.slot { continue }
    some(:reading(found)) = @read(store, slot) else continue
    if found.number > number { continue }

    burial = @bury(edit store, slot, tombstone)
    if burial == :kept { is_any_kept = true } else { removed += 1 }
    if burial == :written { backup = slot }
  }

  // The newest reading goes last, and only once another slot has its number. Otherwise a cut could
  // leave nothing to carry on from, and numbers would be used again.
  if contents is :reading(_) and head.number <= number {
    other = backup else @back_up(edit store, head.slot, tombstone) else fail :no_room
    match @bury(edit store, head.slot, Tombstone { ..tombstone, replaced_newest: true }) {
      :written => {}
      :lost => @newest = Stamp { number: last_used, slot: other }
      :kept => fail :no_room
    }

    removed += 1
  }

  if is_any_kept { fail :no_room }
  removed
}

// Puts a tombstone in a slot that has no reading, and returns that slot. It goes backward from the
// newest reading's, so that appends will come to it last.
fn ReadingLog.back_up(self, edit store: Store, newest: Slot, tombstone: Tombstone) -> Slot? {
  proved require @fits(store) and @first <= newest <= @last
  claim not Store.read(_, newest) called and not Store.write(_, newest) called
  claim if result is some(slot) {
    @first <= slot <= @last and slot != newest and @has_buried(slot, tombstone.number)
  }

  for steps in 1..@count() {
    invariant not Store.read(_, newest) called and not Store.write(_, newest) called

    slot = if newest - steps < @first { newest - steps + @count() } else { newest - steps }
    if @read(store, slot) is some(:reading(_)) { continue }
    if @bury(edit store, slot, tombstone) == :written { return slot }
  }

  none
}

fn ReadingLog.bury(self, edit store: Store, slot: Slot, tombstone: Tombstone) -> Burial {
  proved require slot < store.slot_count()
  claim if result == :written { @has_buried(slot, tombstone.number) }

  // The slot exists, so this can only be a refusal.
  _ = store.write(slot, readings.pack_tombstone(tombstone, @place(slot))) catch refusal {
    return if refusal == :record_lost { :lost } else { :kept }
  }

  :written
}

fn ReadingLog.count(self) -> Int { @last - @first + 1 }

fn ReadingLog.last_number(self) -> Int { @newest?.number else 0 }

fn ReadingLog.fits(self, store: Store) -> Bool { @last < store.slot_count() }

fn ReadingLog.place(self, slot: Slot) -> Place { Place { first: @first, last: @last, slot } }

// The slot that an append starts after, and mustn't write. It has the newest reading or tombstone,
// or if that's gone, whatever a restart would carry on from.
fn ReadingLog.slot_to_spare(self, store: Store) -> Slot? {
  proved require @fits(store)
  claim @may_spare(result)
  claim if result is some(slot) { @first <= slot <= @last }

  newest = try @newest
  if @read(store, newest.slot)?.number() == newest.number { return newest.slot }
  (head, _) = try @highest(store, :readings_and_tombstones)
  head.slot
}

// The slot that an append tries after this many refusals.
fn ReadingLog.slot_after(self, spared: Slot?, refusals: Int) -> Slot {
  proved require 0 <= refusals < @count() and @first <= (spared else @last) <= @last

  slot = (spared else @last) + 1 + refusals
  if slot > @last { slot - @count() } else { slot }
}

// Reads every slot, and returns where the highest number is, and what it's on. Unless this and
// `read` are inline, `latest` takes a tenth longer.
inline fn ReadingLog.highest(self, store: Store, among: Among) -> (Stamp, Contents)? {
  proved require @fits(store)
  claim @read_every_slot() and @saw_none_above(result?.0.number else 0)
  claim among == :readings or @saw_head(result?.0)
  claim if result is some((stamp, contents)) {
    @found_highest(stamp, contents) and (among != :readings or contents is :reading(_))
  } else {
    @removed_all_up_to(max_number)
  }

  var best: (Stamp, Contents)? = none
  for slot in @first..@last + 1 {
    invariant if best is some((stamp, contents)) {
      stamp.slot < slot and @found_highest(stamp, contents)
    }

    invariant @saw_none_above(best?.0.number else 0)
    invariant best is not none or every done in @first..slot { @is_cleared(done, max_number) }

    contents = @read(store, slot) else continue
    if among == :readings and contents is :tombstone(_) { continue }

    number = contents.number()
    if best is some((stamp, other)) and number <= stamp.number {
      if number < stamp.number or rank(contents) <= rank(other) { continue }
    }

    best = (Stamp { number, slot }, contents)
  }

  best
}

// A discard leaves one number in several slots. Of those, the log carries on from the reading, or
// else from the tombstone that replaced it.
fn rank(contents: Contents) -> Int {
  match contents {
    :reading(_) => 2
    :tombstone(found) => Int(found.replaced_newest)
  }
}

// It's none if the slot is damaged, or has some other record.
inline fn ReadingLog.read(self, store: Store, slot: Slot) -> Contents? {
  proved require slot < store.slot_count()

  // The slot exists, so this can only be damage.
  record = store.read(slot) catch _ { return none }
  readings.contents_of(record, @place(slot))
}
