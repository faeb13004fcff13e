// The terms in which a store claims that its records can be found again.
//
// A `memory` here is what every row holds between two calls. `open` returns a store that describes
// the memory, and each later call leaves it so. After a write succeeds, the store holds its entry
// until the slot is written again or reported lost. If a store holds an entry, then `read` returns
// it, and unless its slot is outranked, the next store to be opened holds it too.

part of stuckbits

// The entry is in its slot's row.
pub spec fn Store.holds(self, entry: Entry, memory: [Bits]) -> Bool {
  @row_of.get(entry.slot) is some(row) and row < memory.size and codec.decode(memory[row]) == entry
}

// No spare after the slot's row passes for one of its entries.
pub spec fn Store.is_unrivaled(self, slot: Int, memory: [Bits]) -> Bool {
  @row_of.get(slot) is some(home)
    and every row, held in memory { row < @row_of.size or row <= home or not is_for(slot, held) }
}

// No row outranks a slot's own without the store knowing of it.
pub spec fn Store.describes(self, memory: [Bits]) -> Bool {
  every row, held in memory { @accounts_for(row, codec.decode(held)) }
}

spec fn Store.accounts_for(self, row: Int, held: Entry?) -> Bool {
  if held is some(entry) and entry.slot < @row_of.size <= row {
    row < @next_spare and (row <= @row_of[entry.slot] or @outranked.has(entry.slot))
  } else {
    true
  }
}

spec fn Store.still_holds(self, entry: Entry, before: Store) -> Bool {
  every earlier: List<Bits> {
    every now: List<Bits> {
      if became(earlier, now) and before.holds(entry, earlier) { @holds(entry, now) }
    }
  }
}

spec fn Store.still_describes(self, before: Store) -> Bool {
  every earlier: List<Bits> {
    every now: List<Bits> {
      if became(earlier, now) and before.describes(earlier) { @describes(now) }
    }
  }
}

// The memory held `earlier` as the call began, and the call has left `now`. The rows that it wrote
// are as they were last read, and the others haven't changed by themselves.
spec fn became(earlier: [Bits], now: [Bits]) -> Bool {
  began_with(earlier)
    and reads_as(now)
    and now.size == earlier.size
    and now.size <= u32.max_value()
    and every row, held in now {
      (Cells.write(u32(row)) called and was_left_with(u32(row), codec.decode(held)))
        or (not Cells.write(u32(row)) called and held == earlier[row])
    }
}

spec fn began_with(memory: [Bits]) -> Bool {
  if Cells.read.calls.first() is some(call) {
    call.result == memory.get(call.args.row)
  } else {
    true
  }
}

// Each row that the call has read was last seen with the entry that it has in `memory`, if any.
spec fn reads_as(memory: [Bits]) -> Bool {
  every row: u32 {
    if last Cells.read(row) returned held {
      row < memory.size and codec.decode(held) == codec.decode(memory[row])
    } else {
      true
    }
  }
}

spec fn has_rows(count: Int) -> Bool {
  every Cells.row_count returned answer { answer == count }
}

spec fn was_left_with(row: u32, entry: Entry?) -> Bool {
  last Cells.read(row) returned held and codec.decode(held) == entry
}
