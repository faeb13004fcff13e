// The terms in which a store claims which rows a write uses, and which it retires.

part of stuckbits

// The receipt's row was last seen with the entry, which took no more pointers than the row's stuck
// cells call for.
spec fn Store.has_put(self, entry: Entry, receipt: Receipt) -> Bool {
  was_left_with(receipt.row, entry)
    and (last Cells.read(receipt.row) returned held
      and codec.pointers_spent(held) == receipt.pointers_spent)
    and rows.needs(receipt.pointers_spent, receipt.row, entry)
}

// The row was seen to be retired, or its read-backs show that no encoding of the entry fits it.
spec fn is_no_use(row: u32, entry: Entry) -> Bool {
  (any Cells.read(target) returned held { target == row and rows.is_marked_retired(held) })
    or rows.cannot_hold(row, entry)
}

// A later row was seen to pass for the slot's entry, and it wasn't a free spare or couldn't be
// erased.
spec fn Store.was_outranked(self, slot: Int) -> Bool {
  @row_of.get(slot) is some(home)
    and ((any Cells.read(row) returned held { home < row < @next_spare and is_for(slot, held) })
      or froze_after(home, slot))
}

// Each spare that the call tried or skipped either took the entry, or was no use and is retired.
spec fn Store.passed_over_no_good_spare(self, entry: Entry, before: Store) -> Bool {
  (every Cells.write(row, _) returned _ { row < @next_spare })
    and every row in before.next_spare..@next_spare {
      @row_of.get(entry.slot) == row or (is_no_use(row, entry) and rows.is_retired(row))
    }
}

spec fn Store.has_no_spares(self) -> Bool {
  any Cells.row_count returned count { @next_spare >= count }
}

// The row is neither a slot's nor a spare.
spec fn Store.has_dropped(self, row: u32) -> Bool {
  row < @next_spare and every used in @row_of { used != row }
}
