# Notes

## Open questions
1. May a write take an unsafe step, where there's no safe one? If all three of a damaged row's pointers
   aim at one cell, every cell that's left to change can complete some other entry. Rule 3 is taken to
   outrank rule 14 there, so the write changes them all at once. No random test has reached such a row.

## Rules that must always hold
1. Every acknowledged record reads back exactly until another cell fails, even after a restart, with
   no list of bad cells. That includes rows whose bookkeeping cells are the stuck ones. README.md gives
   the limits of opening with a different number of slots.
2. A repair pointer is spent only when no mask fits, and no more are spent than it takes.
3. A row that can't hold a record is retired before success is reported. A row that can hold it
   isn't retired, unless a later row outranks it, as below.
4. Writing one record never harms another, and a write that's refused leaves the old record readable,
   or says that it's lost. The same goes for an inspection.
5. A row's tolerance is a guarantee: that many more cells can stick, wherever and however they like,
   and the row will still hold any record. A cell that wears out as the inspection ends counts as the
   first of them.
6. A row in which up to three cells have changed never passes for a different record, or for another
   slot's. That goes for all 256 cells, under any mask and pointers.
7. With too few slots given, no opening, write or inspection harms a missing slot's sound record.
8. No append, refused or cut short, loses the newest acknowledged reading, or harms a slot that it
   didn't try. A reading that a restart has found counts as acknowledged.
9. After a cut in an append, or in opening the store, a restart finds every record and reading,
   except perhaps in the slots that the append tried. The interrupted reading is whole or absent. That
   holds on worn rows, while a slot moves to a spare, and through cut after cut.
10. Within the limits in README.md, numbers only rise: no two acknowledged readings share one. That
    holds when every reading is discarded, even if the discard is refused or cut short. So if no other
    slot will take its number, the newest reading stays, and the discard fails with `:no_room`.
11. A log only returns readings that were appended, each once and under its own number.
12. Once a discard succeeds, no reading that it removed is returned again, unless a failing cell or a
    row that's too frozen to erase brings it back. A row with only a few working cells counts as too
    frozen to erase.
13. No discard, refused or cut short, harms a reading above its number or a slot outside the log. After
    a cut, each reading up to its number is whole or gone, and discarding again finishes the job.
14. No cut in a write or an inspection makes any slot read as a record that it was never given,
    whichever cells it changes. The slot reads as its old record, the new one or `:damaged`, and the
    others keep theirs. That holds on worn rows, and while a slot moves to a spare. A failing cell, or a
    row that's too frozen to erase, may still bring back an old copy.
15. No append, even one that's cut, loses the highest number that read back when it began.
16. A good row isn't retired because a format or an inspection was cut. That's any row with eight stuck
    cells or fewer, unless the cut's cells, or the row's record, are chosen to imitate a retired row.

They hold within three limits:
- If a cell fails under the newest reading after a cut append, and before another succeeds, there may be
  nothing left to carry on from.
- A cut in opening the store may cost a spare, but no record.
- A log's rules hold from one format to the next.

## Other rules
- A record is 22 bytes, in a row of 256 cells.
- A write may read every spare, which rule 1 needs, and may leave a good row that a later one outranks.
- A refused write retires every spare that it tried, though they might hold other records.
- A cell that just stops changing doesn't harm the record that's in its row. One that sticks at the
  wrong value makes the slot read as `:damaged` until it's written again, unless the record doesn't
  depend on it.
- A spare that's damaged can't say whose it was. After a restart it's free again, and its slot reads
  as `:damaged`, unless one of the slot's retired rows was too frozen to erase. Then that old copy
  may come back.
- A slot can't move to a spare that comes before one of its frozen copies. So a write can be refused
  while `spares_left` counts a spare that only other slots can use.
- A slot that moves erases its old record first, so a cut in the move can leave it `:damaged`. If the
  spare is an earlier row, it gives up its own first too. It gets both back if no spare will do.
- Cells that change by themselves can make a spare pass for a slot's entry. If a restart comes before
  that slot's next write, the slot reads as that entry, and its own row goes out of use. Otherwise the
  write erases it, or if it's frozen, retired or another slot's row, moves past it or is refused.
- The memory has no header. So any spare that passes for a record of a slot beyond the count is
  reserved, even if it's a frozen old copy or failing cells made it so. It stays reserved for as long
  as that Store is used, whatever happens to its cells.
- In a damaged row with only a few working cells, an inspection counts one as stuck if changing it would
  complete a record.
- An inspection can wear a row until it can't hold its own record. With no spare that will do, it
  retires the row and fails with `:record_lost`.
- A slot whose record was reported lost reads as `:damaged` until it's written again, unless one of
  its rows was too frozen to erase.
- A row is retired by the first record that it can't hold, though it might hold others. The exception
  is when no spare will do either: the write is refused, and the row stays in use with its old record.
- A retired row stays retired after a restart or `format`, unless it's too worn to show its mark, which
  takes more than 64 stuck cells. Then it may count as a spare again if it looks like one, until a write
  tries it. A restart can also retire an unused spare that's as worn.
- Pointers are chosen afresh for each write, so one that was spent can come back. One whose nine
  cells are all stuck in use counts as spent.
- Only one Store may use a memory at a time. Opening another replaces it, and so does using a copy.
- So may only one Log use a run of slots.
- A count below two is refused with `:too_few_slots`, even if the run leaves the store too.
- Each of a log's calls fails with `:no_such_slot` if the store that it's given lacks any of its slots.
- A reading belongs to its slot and its run. Copied to another slot, or opened as part of another run,
  it counts as some other record.
- A Log remembers its newest reading's number, and until a restart an append takes the next. If that
  reading or its tombstone no longer reads back, the append tries the slots that it would after a restart.
- A slot that an append or a discard was cut in may go back to an older reading, from a row too frozen
  to erase.
- A discard doesn't change which slot the next append tries first, unless the newest reading is damaged,
  or it's cut or refused in that one's slot and leaves nothing there. The log then carries on from a
  tombstone.
- If the newest reading is damaged, a discard up to its number that leaves a tombstone saves that number.
- Discarding the newest reading may also write to an empty slot of the log, over any other record there.
