// The terms in which a store claims that its records can be found again.
//
// A `memory` here is what every row holds between two calls. After a write succeeds, the store
// holds its entry and the slot is unrivaled, and later calls keep it so until the slot is written
// again or reported lost. If a store holds an entry, then `read` returns it, and if its slot is
// unrivaled, both are true of the next store to be opened.
//
// A slot stays unrivaled by two claims: `made_no_rival` if it stays in its row, and
// `moved_past_rivals` if it doesn't.

part of stuckbits

// The entry is in its slot's row.
pub spec fn Store.holds(self, entry: Entry, memory: [Bits]) -> Bool {
  @row_of.get(entry.slot) is some(row) and row < memory.size and codec.decode(memory[row]) == entry
}

// No spare after the slot's row passes for one of its entries.
pub spec fn Store.is_unrivaled(self, slot: Int, memory: [Bits]) -> Bool {
  @row_of.get(slot) is some(home)
    and every row, held in memory { row < @row_of.size or row <= home or not is_for(slot, held) }
}

spec fn Store.still_holds(self, entry: Entry, before: Store) -> Bool {
  every earlier: List<Bits> {
    every now: List<Bits> {
      if became(earlier, now) and before.holds(entry, earlier) { @holds(entry, now) }
    }
  }
}

// No row whose entry the call changed outranks a slot's, unless it couldn't be erased.
spec fn Store.made_no_rival(self) -> Bool {
  every earlier: List<Bits> {
    every now: List<Bits> {
      not became(earlier, now) or every row, held in now {
        codec.decode(held) == codec.decode(earlier[row])
          or not outranks(row, held, @row_of)
          or froze(u32(row))
      }
    }
  }
}

// Each slot that the call moved is unrivaled in its new row.
spec fn Store.moved_past_rivals(self, before: Store) -> Bool {
  every now: List<Bits> {
    every slot, row in @row_of {
      if reads_as(now) and now.size == @row_count() and before.row_of.get(slot) != row {
        @is_unrivaled(slot, now)
      }
    }
  }
}

spec fn outranks(row: Int, held: Bits, row_of: [u32]) -> Bool {
  codec.decode(held) is some(entry) and entry.slot < row_of.size <= row and row > row_of[entry.slot]
}

// The call tried to erase a row after `home`, and it was left with one of the slot's entries.
spec fn froze_after(home: u32, slot: Int) -> Bool {
  any rows.erase(row, _) returned some(frozen) { row > home and frozen.slot == slot }
}

// The memory held `earlier` as the call began, and the call has left `now`. The rows that it wrote
// are as they were last read, and the others haven't changed by themselves.
spec fn became(earlier: [Bits], now: [Bits]) -> Bool {
  began_with(earlier)
    and reads_as(now)
    and now.size == earlier.size
    and now.size <= u32.max_value()
    and every row, held in now {
      (Cells.write(u32(row)) called and was_left_with(u32(row), codec.decode(held)))
        or (not Cells.write(u32(row)) called and held == earlier[row])
    }
}

spec fn began_with(memory: [Bits]) -> Bool {
  if Cells.read.calls.first() is some(call) {
    call.result == memory.get(call.args.row)
  } else {
    true
  }
}

// Each row that the call has read was last seen with the entry that it has in `memory`, if any.
spec fn reads_as(memory: [Bits]) -> Bool {
  every row: u32 {
    if last Cells.read(row) returned held {
      row < memory.size and codec.decode(held) == codec.decode(memory[row])
    } else {
      true
    }
  }
}

spec fn has_rows(count: Int) -> Bool {
  every Cells.row_count returned answer { answer == count }
}

spec fn was_left_with(row: u32, entry: Entry?) -> Bool {
  last Cells.read(row) returned held and codec.decode(held) == entry
}

// The row was last seen with an entry for this slot or a later one.
spec fn was_left_with_slot_from(first: Int, row: u32) -> Bool {
  last Cells.read(row) returned held and codec.decode(held) is some(entry) and entry.slot >= first
}

spec fn first_entry_read() -> Entry? {
  if Cells.read.calls.first() is some(call) and call.result is some(held) {
    codec.decode(held)
  } else {
    none
  }
}
