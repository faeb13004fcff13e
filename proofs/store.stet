// The steps between what a store's helpers claim of their calls, and what it claims of the memory.

part of stuckbits

spec fn outranks(row: Int, held: Bits, row_of: [u32]) -> Bool {
  codec.decode(held) is some(entry) and entry.slot < row_of.size <= row and row > row_of[entry.slot]
}

// Each slot is in the last spare that has an entry for it, or else in its own row.
spec fn is_rebuilt(row_of: [u32], memory: [Bits]) -> Bool {
  (every row, held in memory { not outranks(row, held, row_of) }) and every slot, row in row_of {
    row == slot or (row < memory.size and is_for(slot, memory[row]))
  }
}

spec fn Store.only_wrote_spares_and(self, home: u32) -> Bool {
  every used in @row_of { used == home or not Cells.write(used) called }
}

// The row holds no entry, or one that couldn't be erased.
spec fn is_erased(row: u32) -> Bool {
  last Cells.read(row) returned held
    and (codec.decode(held) is none or any rows.erase(target, _) returned frozen {
      target == row and frozen == codec.decode(held)
    })
}

spec fn Store.accounts_for_read(self, row: u32) -> Bool {
  is_erased(row)
    or (last Cells.read(row) returned held
      and codec.decode(held) is some(entry)
      and @row_of.get(entry.slot) == row)
}

spec fn Store.accounts_for_writes(self) -> Bool {
  every row: u32 { not Cells.write(row) called or @accounts_for_read(row) }
}

spec fn Store.tried_spares(self, start: u32, end: u32, slot: Int) -> Bool {
  every row in start..end { @is_free.get(row) != true or froze_after(row, slot) }
}
