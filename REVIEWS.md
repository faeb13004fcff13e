# Reviews

## 2027-01-08, at 077c720
I read the code and its claims, and tried the package through callers that aren't committed: README.md's
examples, the demo, empty chips, extreme arguments, the longest log, rollbacks, and cuts in each call
but `format`. I also ran 100,000 random lives of 150 steps, with logs of 2 to 4 slots, 0 to 4 spares,
rows that freeze or wear out, and cuts in appends, discards and restarts. Those found no wrong count,
reused number, false reading or harm to another slot. I found no bug in discarding.

Unless it says otherwise, each case starts from `Chip.new(8)`, formatted with six slots, with a log in
slots 1 to 4. "Freeze" means all 256 cells of a row. A restart restores the power, and opens the store
and the log again.

### Bugs
**1. A cut in an inspection leaves a record, or a reading, that was never written.** The cuts here stop
between two 32-bit words, as a driver's could. No cell is stuck.
- Input: write 22 bytes of 72 to slot 0. Call `cut_power(after_writes: 0, cells)` with cells 0 to 63,
  then `inspect(0)`. Restart, and read slot 0.
- Right answer: the record, or `:damaged`. README.md says that such a cut may lose the record, and not
  that it may change it.
- It did: returned 8 bytes of 183 and 14 of 72, with no failure. The first 32, 96, 128, 160 or 192 cells
  give a wrong record too, and so does `after_writes: 1` with any of these.
- In a log, rule 11 and README.md allow under one false reading in a million cuts, whichever cells they
  change. I appended the counts 1 to 2,000,000 (little-endian, padded with zeros), and on a copy of the
  chip cut an inspection of each one's row. With the first 64 cells, 31 cuts left a false reading, and
  with the first 32, 27 did. That's about 15 in a million.
- One such reading can end the log. In a new log, append the count 18,281, cut `inspect(1)` with
  `after_writes: 0` and the first 160 cells, and restart. The list should have reading 1 or nothing. It
  has a reading numbered 4,294,967,294. One more append succeeds, and the next fails with
  `:out_of_numbers`, even after discarding everything and restarting.

**2. For some ordinary records, a cut write takes over another slot far more often than once in a
million.**
- Input: write 22 bytes of 72 to each slot, and freeze row 3. Call `cut_power(after_writes: 2, cells)`,
  with each cell drawn at even odds. Write the count 595 (little-endian, padded with zeros) to slot 3.
  Restart, and read the other slots.
- Right answer: they keep their records, except in under one random cut in a million. That's the limit
  in README.md and NOTES.md, which the owner accepted in the ticket. It makes no exception for the record.
- It did: another slot read as a record that it was never given, with no failure, in 60 of 4,000,000
  cuts. With 64 slots in 66 rows, writing zeros to a frozen slot 53 did so in 73 of 1,000,000. It depends
  on the record: 596 in place of 595 gave none in 2,000,000.
- One such cut: with `cells.words` as `[1920033429508414645, 2294049925692439394, 18142399313921347312,
  5350611364792502850]`, slot 2 reads as 17 followed by zeros.

**3. Opening with too few slots can bring back a record from before the last format.** This takes two
frozen rows, so it's much the least likely.
- Input: format with four slots, and freeze row 1. Write 22 bytes of 11 to slot 1, which moves to row 4.
  Freeze row 4. Format with six slots, as newer firmware might. Open with four, and read slot 1.
- Right answer: zeros, which is what the format stored and what opening with six reads. No cell has
  failed since (rule 1), and neither of README.md's two limits on the count of slots applies.
- It did: returned the 22 bytes of 11.

### Known gaps that could hurt a user, for the owner to decide
README.md or NOTES.md names each of these, and I saw each happen.
1. **A cut plain write can leave a mix of two records.** Write 22 bytes of 1, and then 22 bytes of 2 with
   a cut that changes the first 64 cells. The slot reads as 8 twos and 14 ones, with no failure. README.md
   only warns that the record may be lost, and that one set of four changed cells in 2,600 gets through.
2. **Rolling firmware back after a discard starts the numbers again.** Append four readings and discard
   them all. The version at 1aec8ac then gives its next reading number 1, so a phone that lists after 4
   misses it. README.md says that tombstones look empty to that version, but not what follows.
3. **One failing cell under the newest reading reuses its number.** Append four, stick cell 0 of row 4 at
   its opposite, and restart. The next reading is number 4 again, and a phone that has 4 misses it.
4. **One failing cell can bring back an old record, with no failure.** Write ones to slot 0, freeze row 0,
   and write twos. Stick cell 0 of row 6 at its opposite, and restart. The slot reads as ones.
5. **A discard can leave the newest reading in a healthy slot** (NOTES.md's first question). With six
   rows and a log in slots 1 and 2, append two and freeze row 1. Discarding up to 2 fails with `:no_room`,
   and the list is still 1, 2. By the ticket it would be 1.
6. **A discarded reading can come back from a row that isn't wholly frozen** (NOTES.md's second
   question, which hadn't been reproduced). The random lives showed it 165 times, in rows with 1 to 9
   working cells. From a wholly frozen row it takes one cut: after the ticket's case 4 has discarded up
   to 2, cut R5's append with the first 64 cells, and the list is 1, 3, 4.
7. **A wrong count gives wrong answers, with no failure.**
   - Fill a log of 65,536 slots, and open it with 65,531. It lists three false readings, one of them
     numbered 4,286,798,071. README.md says that the old readings count as empty.
   - Freeze row 0, write twos to slot 0, and open the store with seven slots. Slot 0 reads as zeros.
   - Damage row 5, freeze row 0, open with five slots, and write twos to slot 0. With six again, it
     reads as zeros.

## 2027-01-08, second review, at 57e0c11
I looked where the first review didn't: cuts in `format`, inspections of spares, records that resemble
the store's own marks, a failing cell that meets a cut, and README.md's figures. The callers aren't
committed. I also ran 360,000 random lives of 200 steps, on 2 to 5 plain slots, with writes, inspections,
formats to other counts, too few slots, cuts, and cells that freeze, fail or wear out. They checked that
acknowledged records read back. The 54 that failed all opened with too few slots after the format's count
had changed, as in bug 3 above. In the three that I traced, a write had succeeded in a frozen row where
the full count doesn't look.

These figures held: 25 stuck cells in a row, about one set of four changed cells in 2,600, and 20,000
readings (on each of 200 chips). The slowest call that I found took 30 s. It was a refused append on
65,536 frozen slots with as many frozen spares.

The cases start as the first review's do. To "fail" a cell is to stick it at the opposite of its value.

### Bugs
**4. One failing cell and one cut append can start a log's numbers again from 1.**
- Input: keep a log in slots 1 and 2, and append 1,000 readings. Fail cell 0 of row 2, which has the
  newest. `latest` is now 999. Cut the next append with `after_writes: 0` and cells 0 to 63. Restart,
  and append.
- Right answer: number 1,000 or higher. Rule 10's limit in README.md is that a restart may reuse the
  newest reading's number, and not those before it. A restart between the failure and the cut does give
  1,000.
- It did: listed nothing, and gave number 1, with no failure. A phone that has 1,000 misses the next
  1,000 readings. It's the same if the cut comes first and the cell fails before the restart.
- A longer log does it too, once it's down to two working slots. With six rows and a log in slots 1 to 4,
  append four, freeze rows 1 and 2, and append up to 1,000. Fail cell 0 of row 4, and cut the next append
  with `after_writes: 6` and the same cells. After a restart, the next number is 3.

**5. A cut format, or a cut inspection of a spare, can retire a good row for ever.** If a slot needed that
row, formatting fails from then on.
- Input: format `Chip.new(7)` with six slots, and stick cell 0 of row 6 at 1. Write ones to slot 0, freeze
  row 0, and write twos, which go to row 6. Cut `format(6)` with `after_writes: 2` (or 3) and no cells.
  Restore the power, and format again.
- Right answer: it succeeds, as it does with no cut, or a cut at any other of its first 20 writes. Row 6
  has one stuck cell, so it holds any record (rule 3). README.md says only that a cut format must be
  repeated. The owner accepted that a cut in opening may cost a spare, but this row was a slot's.
- It did: failed with `:record_lost`, and so did the next format. Slot 0 then refused a write.
- Input: stick cell 0 of row 6 of `Chip.new(7)` at 1, and format with six slots. `inspect(6)` reports a
  spare with a tolerance of 7. Cut another `inspect(6)` with `after_writes: 1` and no cells, and restart.
- Right answer: it's still a spare. README.md lets a cut inspection lose the row's record, and not the row.
- It did: reported `:retired`, with no spares left, even after a format. With row 0 frozen, a write to
  slot 0 then failed with `:no_room`.

**6. One failing cell retires a healthy row for ever, if its record is the first digits of pi.** Few
records are, though hashes often use these words as a seed, so it's the least likely.
- Input: format `Chip.new(6)` with six slots. Write to slot 0 the little-endian words
  `0x243f6a8885a308d3` and `0x13198a2e03707344`, padded with zeros. `inspect(0)` reports a tolerance of 8.
  Fail cell 0 of row 0, and write ones to slot 0.
- Right answer: the write succeeds in row 0, by rules 3 and 5, as it does if the record has only the
  first word.
- It did: reported row 0 as `:retired`, and failed the write with `:record_lost`. Formatting then failed
  with `:record_lost` too. With spares, it uses one up, and the receipt counts no retired row.

### More known gaps that could hurt a user, for the owner to decide
8. **A dead 32-bit word can give a wrong record, with no failure.** Write 22 bytes of 72 to slot 0, and
   stick cells 0 to 31 of row 0 at 0. It reads as four zeros and 18 bytes of 72. README.md allows this of
   four cells or more, but its one in 2,600 is for cells that are drawn at random.
9. **A plain record that's left in a log's slot can become its newest reading.** Write the count 31,014,
   in four little-endian bytes and padded with 72s, to slot 1. The log then has a reading numbered
   206,358,522. README.md gives the odds, but doesn't say to clear used slots before starting a log.
10. **A format that fails leaves the old record readable.** With six rows, write ones to slot 0, and freeze
    row 0. `format(6)` fails with `:record_lost`, and after opening, the slot still reads as ones.
11. **Discarding cuts a log's life to a half or a third,** which README.md doesn't say. Its chip of 16 rows
    took a median of 21,934 readings with no discards, 11,820 with one every 10 readings, and 7,329 with
    one after each. Discards were first refused at about 9,100 and 6,100.
