# Notes

## Rules that must always hold
They hold within the limits that README.md lists. Those about cuts hold on worn rows, while a slot moves
to a spare, and through cut after cut.

1. Every acknowledged record reads back exactly until another cell fails, even after a restart, with
   no list of bad cells. That includes rows whose bookkeeping cells are the stuck ones.
2. A repair pointer is spent only when no mask fits, and no more are spent than it takes.
3. A row that can't hold a record is retired before success is reported. A row that can hold it isn't
   retired, unless a later row outranks it. Nor does a cut in a format or an inspection retire a row that
   has eight stuck cells or fewer.
4. No write or inspection harms another slot's record, and one that's refused leaves the old record
   readable, or says that it's lost. With too few slots given, neither they nor opening harm a missing
   slot's sound record.
5. A row's tolerance is a guarantee: that many more cells can stick, wherever and however they like,
   and the row will still hold any record. A cell that wears out as the inspection ends counts as the
   first of them.
6. A row in which up to three cells have changed never passes for a different record, or for another
   slot's. That goes for all 256 cells, under any mask and pointers.
7. No cut in a write or an inspection makes any slot read as a record that it was never given, whichever
   cells it changes. The slot reads as its old record, the new one or `:damaged`, and the others keep
   theirs. A cut in opening the store costs no record or reading. There's one exception, for the sake of
   rule 3: with no safe step left, the write goes ahead, and a cut just then could leave a wrong record.
8. No append, even one that's refused or cut, harms a slot that it didn't try, or loses the newest
   acknowledged reading or the highest number that read back when it began. After a cut, its own reading
   is whole or absent, and counts as acknowledged once a restart has found it.
9. A log only returns readings that were appended, each once and under its own number. Numbers only rise,
   so no two acknowledged readings share one, even if every reading is discarded, or a discard is refused
   or cut.
10. No discard, even one that's refused or cut, harms a reading above its number or a slot outside the
    log. After a cut, each reading up to its number is whole or gone, and discarding again finishes the
    job. Once a discard succeeds, no reading that it removed is returned again.

## Other rules
- Only one Store may use a memory at a time, and only one log a run of slots. Opening another replaces
  it, and so does using a copy.

### Damage
- A cell that just stops changing doesn't harm the record that's in its row. One that sticks at the
  wrong value makes the slot read as `:damaged` until it's written again, unless the record doesn't
  depend on it.
- A slot whose record was reported lost also reads as `:damaged` until it's written again.
- A spare that's damaged can't say whose it was, so a restart frees it, and its slot reads as `:damaged`.
- Cells that change by themselves can make a spare pass for a slot's entry. If a restart comes before
  that slot's next write, the slot reads as that entry, and its own row goes out of use. Otherwise the
  write erases it, or if it's frozen, retired or another slot's row, moves past it or is refused.
- Any spare that passes for a record of a slot beyond the count is reserved, even if it's a frozen old
  copy or failing cells made it so. It stays reserved for as long as that Store is used, whatever happens
  to its cells.

### Moving and retiring
- A row is retired by the first record that it can't hold, though it might hold others. That goes for
  every spare that a write tries, even if the write is then refused.
- A slot that moves erases its old record first, so a cut in the move can leave it `:damaged`. If a free
  spare is an earlier row, the slot's own row is retired first too. If no spare will do, the write is
  refused, and the slot gets back both its row and its old record.
- A slot can't move to a spare that comes before one of its frozen copies. So a write can be refused
  while `spares_left` counts a spare that only other slots can use.
- A retired row stays retired after a restart or `format`, unless it's too worn to show its mark, which
  takes more than 64 stuck cells. Then it may count as a spare again if it looks like one, until a write
  tries it. A restart can also retire an unused spare that's as worn.
- Pointers are chosen afresh for each write, so one that was spent can come back. One whose nine
  cells are all stuck in use counts as spent.

### Inspecting
- In a damaged row with only a few working cells, an inspection counts one as stuck if changing it would
  complete a record.
- An inspection can wear a row until it can't hold its own record. With no spare that will do, it
  retires the row and fails with `:record_lost`.

### Logs
- A count below two is refused with `:too_few_slots`, even if the run leaves the store too.
- Each of a log's calls fails with `:no_such_slot` if the store that it's given lacks any of its slots.
- A reading that's copied to another slot counts as some other record.
- A discard can change which slot the next append tries first, if the newest reading is damaged, or if
  it's cut or refused in that one's slot and leaves nothing there. The log then carries on from a tombstone.
- If the newest reading is damaged, a discard up to its number that leaves a tombstone saves that number.
- Discarding the newest reading may also write to an empty slot of the log, over any other record there.
