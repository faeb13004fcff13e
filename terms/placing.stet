// The terms in which a store claims which rows a write uses, and which it retires.

part of stuckbits

// The row that a slot is in.
pub spec fn Store.row(self, slot: Int) -> u32? { @row_of.get(slot) }

// The receipt's row was last seen with the entry, which took no more pointers than the row's stuck
// cells call for.
spec fn Store.has_put(self, entry: Entry, receipt: Receipt) -> Bool {
  was_left_with(receipt.row, entry)
    and (last Cells.read(receipt.row) returned held
      and codec.pointers_spent(held) == receipt.pointers_spent)
    and rows.needs(receipt.pointers_spent, receipt.row, entry)
}

// The row was seen to be retired, or its read-backs show that no encoding of the entry fits it.
spec fn is_no_use(row: u32, entry: Entry) -> Bool {
  (any Cells.read(target) returned held { target == row and marks.is_marked_retired(held) })
    or rows.cannot_hold(row, entry)
}

// A later row passed for the slot's entry, and couldn't be erased or wasn't the call's to erase.
spec fn Store.was_outranked(self, slot: Int, row: u32) -> Bool {
  froze_after(row, slot)
    or any Cells.read(rival) returned held {
      rival > row
        and is_for(slot, held)
        and @is_free.get(rival) == false
        and @row_of.get(slot) != rival
    }
}

// Each spare that's no longer free took the entry, was no use and is retired, or couldn't be
// erased.
spec fn Store.gave_up_no_good_spare(self, entry: Entry, before: Store) -> Bool {
  every row in u32(0)..@row_count() {
    before.is_free.get(row) == @is_free[row]
      or @row_of.get(entry.slot) == row
      or (is_no_use(row, entry) and marks.is_retired(row))
      or froze(row)
  }
}

// Any spare before `end` that's still free would have been outranked.
spec fn Store.tried_spares_before(self, end: u32, slot: Int, before: Store) -> Bool {
  every row in u32(0)..end { @is_free.get(row) != true or before.was_outranked(slot, row) }
}

spec fn froze(row: u32) -> Bool {
  any rows.erase(target, _) returned some(_) { target == row }
}

// The row was last seen with an entry, or it's retired.
spec fn is_spoken_for(row: u32) -> Bool {
  (last Cells.read(row) returned held and codec.decode(held) is not none) or marks.is_retired(row)
}

// The row is neither a slot's nor free.
spec fn Store.has_dropped(self, row: u32) -> Bool {
  @is_free.get(row) == false and every used in @row_of { used != row }
}
