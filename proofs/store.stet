// The steps between what a store's helpers claim of their calls, and what it claims of the memory.

part of stuckbits

spec fn is_for(slot: Int, held: Bits) -> Bool {
  codec.decode(held) is some(entry) and entry.slot == slot
}

spec fn outranks(row: Int, held: Bits, row_of: [u32]) -> Bool {
  codec.decode(held) is some(entry) and entry.slot < row_of.size <= row and row > row_of[entry.slot]
}

// Each slot is in the last spare that has an entry for it, or else in its own row.
spec fn is_rebuilt(row_of: [u32], memory: [Bits]) -> Bool {
  (every row, held in memory { not outranks(row, held, row_of) }) and every slot, row in row_of {
    row == slot or (row < memory.size and is_for(slot, memory[row]))
  }
}

spec fn Store.only_wrote_spares_and(self, home: u32) -> Bool {
  every used in @row_of { used == home or not Cells.write(used) called }
}

spec fn Store.accounts_for_read(self, row: u32) -> Bool {
  last Cells.read(row) returned held and @accounts_for(row, codec.decode(held))
}

spec fn Store.accounts_for_writes(self) -> Bool {
  every row: u32 { not Cells.write(row) called or @accounts_for_read(row) }
}

// Slots only move to later rows, and one that was outranked stays so until it does.
spec fn Store.remembers(self, before: Store) -> Bool {
  @row_of.size == before.row_of.size
    and @next_spare >= before.next_spare
    and every slot, row in before.row_of {
      @row_of[slot] >= row
        and (not before.outranked.has(slot)
          or @outranked.has(slot)
          or @row_of[slot] >= before.next_spare)
    }
}

spec fn Store.accounts_for_changes(self, before: Store, earlier: [Bits], now: [Bits]) -> Bool {
  opaque
  @remembers(before) and now.size == earlier.size and every row, held in now {
    codec.decode(held) == codec.decode(earlier[row]) or @accounts_for(row, codec.decode(held))
  }
}

spec fn Store.accounts_for_call(self, before: Store) -> Bool {
  every earlier: List<Bits> {
    every now: List<Bits> {
      if became(earlier, now) { @accounts_for_changes(before, earlier, now) }
    }
  }
}

proof fn describing_goes_on(store: Store, before: Store, earlier: [Bits], now: [Bits]) {
  about store.accounts_for_changes(before, earlier, now)
  claim if store.accounts_for_changes(before, earlier, now) and before.describes(earlier) {
    store.describes(now)
  }
}
