// The terms in which a log claims which slots it writes, and what it found in those that it read.

part of log

// The slot has the newest reading, or isn't the log's.
spec fn ReadingLog.is_off_limits(self, slot: Int) -> Bool {
  slot < @first or slot > @last or @newest?.slot == slot
}

// The slot that's this many steps round from the newest reading's. In an empty log, one step is to
// its first.
spec fn ReadingLog.after_newest(self, steps: Int) -> Int {
  start = if @newest is some(newest) { newest.slot - @first } else { -1 }
  @first + (start + steps) % (@last - @first + 1)
}

spec fn ReadingLog.read_every_slot(self) -> Bool {
  every slot in @first..@last + 1 { Store.read(_, slot) called }
}

// The call read this reading from one of the log's slots.
spec fn ReadingLog.saw(self, found: Numbered, slot: Int) -> Bool {
  @first <= slot <= @last
    and any Store.read(_, source) returned record {
      source == slot and readings.unpack(record, @place(slot)) == found
    }
}

spec fn ReadingLog.saw_none_above(self, number: Int) -> Bool {
  every slot: Int {
    every found: Numbered { not @saw(found, slot) or found.number <= number }
  }
}

// The list has just the readings that the call read, of those with a higher number.
spec fn ReadingLog.lists(self, list: [Numbered], number: Int) -> Bool {
  (every found in list {
    found.number > number and any slot: Int { @saw(found, slot) }
  })
    and every slot: Int {
      every found: Numbered {
        not @saw(found, slot) or found.number <= number or list.has(found)
      }
    }
}

spec fn ReadingLog.saw_stamp(self, stamp: Stamp) -> Bool {
  @first <= stamp.slot <= @last
    and any Store.read(_, source) returned record {
      source == stamp.slot and @stamp_of(record, stamp.slot) == stamp
    }
}

spec fn ReadingLog.last_saw(self, stamp: Stamp) -> Bool {
  last Store.read(_, stamp.slot) returned record and @stamp_of(record, stamp.slot) == stamp
}

// Of the readings and tombstones that the call read, this has the highest number. It's a reading if
// any of those with that number is.
spec fn ReadingLog.saw_head(self, head: Stamp?) -> Bool {
  (if head is some(found) { @saw_stamp(found) } else { true }) and every other: Stamp {
    not @saw_stamp(other)
      or (head is some(found)
        and other.number <= found.number
        and (other.number < found.number or other.kind != :reading or found.kind == :reading))
  }
}

// The other log has the same slots. It's this one, if that's empty or the call found its newest
// number in its slot. Otherwise it carries on from `head`, as a restart would.
spec fn ReadingLog.may_go_by(self, other: ReadingLog) -> Bool {
  other.first == @first
    and other.last == @last
    and if @newest is some(newest) {
      (@saw_newest(newest) and other.newest == @newest)
        or (@missed_newest(newest)
          and @read_every_slot()
          and last ReadingLog.head returned head
          and other.newest?.slot == head?.slot)
    } else {
      other.newest is none
    }
}

spec fn ReadingLog.saw_newest(self, newest: Newest) -> Bool {
  any Store.read(_, source) returned record {
    source == newest.slot and @stamp_of(record, newest.slot)?.number == newest.number
  }
}

spec fn ReadingLog.missed_newest(self, newest: Newest) -> Bool {
  Store.read(_, newest.slot) failed _
    or any Store.read(_, source) returned record {
      source == newest.slot and @stamp_of(record, newest.slot)?.number != newest.number
    }
}

// The slot is the log's, and had no reading above this number when the call last read it.
spec fn ReadingLog.has_none_above(self, slot: Int, number: Int) -> Bool {
  @first <= slot <= @last
    and Store.read(_, slot) called
    and not (last Store.read(_, slot) returned record
      and readings.unpack(record, @place(slot)) is some(found)
      and found.number > number)
}

// The slot has taken a tombstone with at least this number.
spec fn ReadingLog.has_buried(self, slot: Slot, number: Int) -> Bool {
  any Store.write(_, target, record) returned _ {
    target == slot and @tombstone_number(record, slot) >= number
  }
}

// It's 0 if the record is no tombstone.
spec fn ReadingLog.tombstone_number(self, record: Record, slot: Slot) -> Int {
  if readings.contents_of(record, @place(slot)) is some(:tombstone(found)) {
    found.number
  } else {
    0
  }
}

spec fn ReadingLog.has_backed_up(self, head: Stamp) -> Bool {
  any slot in @first..@last + 1 { slot != head.slot and @has_buried(slot, head.number) }
}

spec fn ReadingLog.removed_all_up_to(self, number: Int) -> Bool {
  every slot in @first..@last + 1 { @is_cleared(slot, number) }
}

// The call found no reading up to this number in the slot, or has overwritten it or lost it.
spec fn ReadingLog.is_cleared(self, slot: Slot, number: Int) -> Bool {
  (any Store.read(_, source) returned record {
    source == slot
      and not (readings.unpack(record, @place(slot)) is some(found) and found.number <= number)
  })
    or Store.read(_, slot) failed _
    or Store.write(_, slot) returned _
    or any Store.write(_, target, _) failed refusal { target == slot and refusal == :record_lost }
}
