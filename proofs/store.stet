// The steps between what a store's helpers claim of their calls, and what it claims of the memory.

part of stuckbits

// Each slot is in the last spare that has an entry for it, or else in its own row.
spec fn is_rebuilt(row_of: [u32], memory: [Bits]) -> Bool {
  (every row, held in memory { not outranks(row, held, row_of) }) and every slot, row in row_of {
    row == slot or (row < memory.size and is_for(slot, memory[row]))
  }
}

spec fn Store.only_wrote_spares_and(self, home: u32) -> Bool {
  every row: u32 {
    not Cells.write(row) called or row == home or @is_free.get(row) == true
  }
}

// Reads count too, since the claims go by what each row was last seen to hold.
spec fn Store.only_touched_spares_and(self, home: u32) -> Bool {
  @only_wrote_spares_and(home)
    and every Cells.read(row) returned _ { row == home or @is_free.get(row) == true }
}

spec fn Store.freed_nothing(self, before: Store) -> Bool {
  @is_free.size == before.is_free.size
    and every row, is_free in @is_free { not is_free or before.is_free[row] }
}

spec fn Store.only_erased_spares(self, before: Store) -> Bool {
  @row_of == before.row_of
    and @freed_nothing(before)
    and (every row: u32 {
      not Cells.write(row) called or (before.is_free.get(row) == true and is_erased(row))
    })
    and every row in u32(0)..@row_count() { before.is_free[row] == @is_free[row] or froze(row) }
}

// Each spare after `start`, except the slot's own, was last seen without any of its entries.
spec fn Store.saw_no_rival(self, slot: Int, start: Int) -> Bool {
  every row in u32(@row_of.size)..@row_count() {
    row <= start or @row_of.get(slot) == row or was_left_without(row, slot)
  }
}

spec fn was_touched(row: u32) -> Bool { Cells.read(row) called or Cells.write(row) called }

spec fn Store.accounts_for_all(self) -> Bool {
  every row: u32 { not was_touched(row) or @accounts_for_read(row) }
}

// The only later row that the call read is the one that the slot left, which no longer claims it.
spec fn left_no_rival_after(row: u32, left: u32, slot: Int) -> Bool {
  (every Cells.read(target) returned _ { target <= row or target == left })
    and (left <= row or was_left_without(left, slot))
}

spec fn was_left_without(row: u32, slot: Int) -> Bool {
  last Cells.read(row) returned held and not is_for(slot, held)
}

// The row holds no entry, or one that couldn't be erased.
spec fn is_erased(row: u32) -> Bool { was_left_with(row, none) or froze(row) }

spec fn Store.accounts_for_read(self, row: u32) -> Bool {
  (last Cells.read(row) returned held and not outranks(row, held, @row_of)) or froze(row)
}

spec fn Store.accounts_for_writes(self) -> Bool {
  every row: u32 { not Cells.write(row) called or @accounts_for_read(row) }
}

spec fn Store.tried_spares(self, start: u32, end: u32, slot: Int) -> Bool {
  every row in start..end { @is_free.get(row) != true or froze_after(row, slot) }
}
