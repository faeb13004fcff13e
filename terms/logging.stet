// The terms in which a log claims which slots it writes, and what it found in those that it read.

part of log

// The slot is the one that an append spares, or isn't the log's.
spec fn ReadingLog.is_off_limits(self, slot: Int, spared: Slot?) -> Bool {
  slot < @first or slot > @last or spared == slot
}

// The slot that's this many steps round from the spared one. With none, one step is to the first.
spec fn ReadingLog.steps_after(self, spared: Slot?, steps: Int) -> Int {
  start = if spared is some(slot) { slot - @first } else { -1 }
  @first + (start + steps) % (@last - @first + 1)
}

spec fn ReadingLog.read_every_slot(self) -> Bool {
  every slot in @first..@last + 1 { Store.read(_, slot) called }
}

// The call read this reading from one of the log's slots.
spec fn ReadingLog.saw(self, found: Numbered, slot: Int) -> Bool {
  @first <= slot <= @last
    and any Store.read(_, source) returned record {
      source == slot and readings.unpack(record, @place(slot)) == found
    }
}

spec fn ReadingLog.saw_none_above(self, number: Int) -> Bool {
  every slot: Int {
    every found: Numbered { not @saw(found, slot) or found.number <= number }
  }
}

// The list has just the readings that the call read, of those with a higher number.
spec fn ReadingLog.lists(self, list: [Numbered], number: Int) -> Bool {
  (every found in list {
    found.number > number and any slot: Int { @saw(found, slot) }
  })
    and every slot: Int {
      every found: Numbered {
        not @saw(found, slot) or found.number <= number or list.has(found)
      }
    }
}

// The call read this number from one of the log's slots, on a reading or a tombstone.
spec fn ReadingLog.saw_stamp(self, stamp: Stamp) -> Bool {
  @first <= stamp.slot <= @last
    and any Store.read(_, source) returned record {
      source == stamp.slot and @number_on(record, stamp.slot) == stamp.number
    }
}

spec fn ReadingLog.last_saw(self, slot: Slot, contents: Contents) -> Bool {
  last Store.read(_, slot) returned record
    and readings.contents_of(record, @place(slot)) == contents
}

// The call last saw these contents in the stamp's slot, with its number. If they're a tombstone, it
// saw no reading with that number or a higher one.
spec fn ReadingLog.found_highest(self, stamp: Stamp, contents: Contents) -> Bool {
  @last_saw(stamp.slot, contents)
    and @saw_stamp(stamp)
    and stamp.number == contents.number()
    and if contents is :reading(found) {
      @saw(found, stamp.slot)
    } else {
      @saw_none_above(stamp.number - 1)
    }
}

// Of the readings and tombstones that the call read, this has the highest number. It's a reading if
// any of those with that number is.
spec fn ReadingLog.saw_head(self, head: Stamp?) -> Bool {
  (every other: Stamp {
    not @saw_stamp(other) or other.number <= (head?.number else 0)
  })
    and if head is some(stamp) {
      @saw_stamp(stamp)
        and (@saw_none_above(stamp.number - 1)
          or any found: Numbered { found.number == stamp.number and @saw(found, stamp.slot) })
    } else {
      true
    }
}

// An empty log spares no slot. Any other spares its newest number's, if the call found that number
// there, and otherwise the one that a restart would carry on from.
spec fn ReadingLog.may_spare(self, spared: Slot?) -> Bool {
  if @newest is some(newest) {
    (@saw_stamp(newest) and spared == newest.slot)
      or (@missed_stamp(newest)
        and @read_every_slot()
        and last ReadingLog.highest(_, _, :readings_and_tombstones) returned head
        and spared == head?.0.slot)
  } else {
    spared is none
  }
}

spec fn ReadingLog.missed_stamp(self, stamp: Stamp) -> Bool {
  Store.read(_, stamp.slot) failed _
    or any Store.read(_, source) returned record {
      source == stamp.slot and @number_on(record, stamp.slot) != stamp.number
    }
}

// The slot is the log's, and had no reading above this number when the call last read it.
spec fn ReadingLog.has_none_above(self, slot: Int, number: Int) -> Bool {
  @first <= slot <= @last
    and Store.read(_, slot) called
    and not (last Store.read(_, slot) returned record
      and readings.unpack(record, @place(slot)) is some(found)
      and found.number > number)
}

// The slot has taken a tombstone with at least this number.
spec fn ReadingLog.has_buried(self, slot: Slot, number: Int) -> Bool {
  any Store.write(_, target, record) returned _ {
    target == slot and @tombstone_number(record, slot) >= number
  }
}

// It's 0 if the record is neither a reading nor a tombstone.
spec fn ReadingLog.number_on(self, record: Record, slot: Slot) -> Int {
  readings.unpack(record, @place(slot))?.number else @tombstone_number(record, slot)
}

// It's 0 if the record is no tombstone.
spec fn ReadingLog.tombstone_number(self, record: Record, slot: Slot) -> Int {
  if readings.contents_of(record, @place(slot)) is some(:tombstone(found)) {
    found.number
  } else {
    0
  }
}

spec fn ReadingLog.has_backed_up(self, head: Stamp) -> Bool {
  any slot in @first..@last + 1 { slot != head.slot and @has_buried(slot, head.number) }
}

spec fn ReadingLog.removed_all_up_to(self, number: Int) -> Bool {
  every slot in @first..@last + 1 { @is_cleared(slot, number) }
}

// The call found no reading up to this number in the slot, or has overwritten it or lost it.
spec fn ReadingLog.is_cleared(self, slot: Slot, number: Int) -> Bool {
  (any Store.read(_, source) returned record {
    source == slot
      and not (readings.unpack(record, @place(slot)) is some(found) and found.number <= number)
  })
    or Store.read(_, slot) failed _
    or Store.write(_, slot) returned _
    or any Store.write(_, target, _) failed refusal { target == slot and refusal == :record_lost }
}
