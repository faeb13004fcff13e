# stuckbits

stuckbits is a Stet package that keeps records in memory whose cells are wearing out, such as a smart
ring's, which can't be replaced. A worn cell gets stuck at 0 or 1. The package reads back each write to
find such cells, and stores the record under a mask that makes it agree with them. Three repair pointers
cover what no mask can, and a row that still can't hold its record is retired for a spare. Reading needs
no list of bad cells, and costs three table lookups and some XORs.

A row of 256 cells holds a record of 22 bytes. A mask can hide any 5 stuck cells, a row with any 8 still
holds every record, and most rows last until about 25 are stuck. The cells that keep the mask and the
pointers may be among them.

The package has a [store](#storing-records) of numbered slots, and a [log](#keeping-a-log) that spreads
its readings over many of them. Both are made for [power cuts](#power-cuts). Read the [limits](#limits)
before you rely on either, and see [what's proved](#whats-proved) and [what's only tested](#whats-only-tested).

## Storing records
In your own project, run `stet add DIR ring/stuckbits`, where DIR is this folder. Then save this program
as src/main.stet, and run it with `stet run`.

```stet
import ring/stuckbits { Store }
import ring/stuckbits/cells { Cells }
import ring/stuckbits/simulated { Chip }

fn main() {
  var chip = Chip.new(8)  // Six of these rows will be slots, and two will be spares.
  for cell in [3, 90, 220] { chip.stick(0, cell, true) }

  with Cells = edit chip {
    var store = Store.format(6)  // Only do this once, since it clears every slot.
    _ = store.write(0, [u8(72); stuckbits.record_size])

    store = Store.open(6)  // After a restart, give the same number of slots.
    Console.print("{store.read(0)[0]}")

    if store.inspect(0) is :in_use(_, wear) and wear.tolerance is some(more) {
      Console.print("{wear.stuck_cells} stuck, and room for {more} more")
    }
  }
}
```

It prints:

```text
72
3 stuck, and room for 5 more
```

| Call | What it does |
|-|-|
| `Store.format(slots)` | It fills up to 65,536 slots with zeros. The remaining rows are spares, unless they're retired or too frozen to erase. If no row will do for some slot, it fills the others and fails with `:record_lost`. |
| `Store.open(slots)` | It finds the records again, from the cells alone. It erases damaged spares, and frees those that still work. |
| `write(slot, record)` | It returns the row that it used, the pointers that it spent and how many rows it retired. With no spare that will do, it fails with `:no_room` and keeps the old record, or with `:record_lost` if failing cells have taken that too. |
| `read(slot)` | It returns the record, or fails with `:damaged` if it finds that a cell has changed since. With up to three changed cells, it never returns a wrong record. |
| `inspect(row)` | It reports a row's use, its stuck cells, its spent pointers and how many more stuck cells it's sure to tolerate. It flips every cell twice, so call it sparingly. If that wears cells out, it writes the record again, and can fail as a write does. It leaves a `:retired` or `:reserved` row alone. |
| `spares_left()` | It counts the rows that are still free. |

On this page, a cell is *frozen* if it's stuck at the value that it had, and has *failed* if it's stuck at
the other. A row is *too frozen to erase* if it has no working cells, or so few that they can't spoil its
record.

The example uses a simulated chip. `Chip.wearing` makes one whose cells wear out as they're written, and
`stet run demo/main.stet` shows a ring's memory doing so. For real memory, provide the three operations
of the `Cells` port in cells.stet. To place rows yourself, use `encode`, `decode` and `tolerance` in
codec.stet, which also describes the format of a row.

### Opening with too few slots
The memory doesn't record how many slots it has. If `open` is given too few, as when firmware is rolled
back, it reserves each row in which it finds a sound record of a missing slot. That store never writes
the row or moves a slot to it, `spares_left` doesn't count it, and `inspect` reports `:reserved`. Reading
or writing a missing slot fails with `:no_such_slot`, and its record is there again with the full count.
`format` frees reserved rows, unless they're too frozen to erase.

## Keeping a log
A log keeps numbered readings of 16 bytes in a run of two slots or more, and goes round them. The store's
other slots are still yours to use, and may hold other logs. With 14 slots in 16 rows whose cells last
500 to 5,000 changes, a log takes over 20,000 readings.

```stet
import ring/stuckbits { Store }
import ring/stuckbits/cells { Cells }
import ring/stuckbits/log { ReadingLog }
import ring/stuckbits/simulated { Chip }

fn main() {
  with Cells = Chip.new(8) {
    var store = Store.format(6)
    var readings = ReadingLog.open(store, first: 1, count: 4)
    for steps in [u8(10), 20, 30] { _ = readings.append(edit store, [steps; log.reading_size]) }

    // After a restart, give the same run of slots.
    store = Store.open(6)
    readings = ReadingLog.open(store, first: 1, count: 4)

    // A phone that has reading 1 catches up.
    for found in readings.list_after(store, 1) {
      Console.print("{found.number}: {found.reading[0]}")
    }

    // It has them all now, so no other phone should fetch them.
    Console.print("{readings.discard_up_to(edit store, 3)} removed")
  }
}
```

It prints:

```text
2: 20
3: 30
3 removed
```

| Call | What it does |
|-|-|
| `ReadingLog.open(store, first, count)` | It finds the log from the cells, and writes nothing. A slot with no reading counts as empty. It can fail with `:too_few_slots` or `:no_such_slot`. |
| `append(edit store, reading)` | It gives the reading the next number, and tries each slot after the newest reading's in turn, but never that one. If that reading or its tombstone no longer reads back, it tries the slots that it would after a restart, and still takes the next number. It returns the number, the slot and the write's receipt. If every slot refuses, it fails with `:no_room` and uses no number. After number 4,294,967,295, it fails with `:out_of_numbers`. |
| `latest(store)` | It returns the highest-numbered reading that still reads back, or none. |
| `list_after(store, number)` | It returns every reading above that number that still reads back, in rising order. Losses show as gaps. |
| `discard_up_to(edit store, number)` | It removes every reading numbered that or lower that still reads back, and returns how many there were. If there are none, it writes nothing. If a slot refuses and keeps its reading, it removes the others, and then fails with `:no_room`. |

A discard overwrites each reading with a tombstone, which keeps only a number. Those are ordinary
writes, so a slot may move to a spare. Even with every reading gone, and after a restart, appends carry
on with the next number and slot.

The newest reading goes last, once another of the log's slots has taken its number, so that a cut can't
lose that. This may take one more write. If no other slot will take it, the newest reading stays, and
the discard fails with `:no_room`.

## Power cuts
A row is changed in steps. Each changes one cell, or any number while one bit of the row's checks stays
wrong, so that no part of a step completes some other record. The steps wear a row no more than a single
write would. To try a cut on a simulated chip, use its `cut_power` and `restore_power`.

Within the [limits](#limits), this is what a restart finds. It holds whichever cells the cut changes, on
worn rows, and while a slot moves to a spare.

| The cut is in | What a restart finds |
|-|-|
| A write | The slot reads as its old record, the new one or `:damaged`. Every other slot keeps its record. |
| An inspection | The row's slot reads as its record or `:damaged`, and the others keep theirs. No row with eight stuck cells or fewer is retired by the cut. |
| A format | The format has to be repeated. No row with eight stuck cells or fewer is retired by the cut. |
| Opening the store | Every record and reading is there. |
| An append | Every record and reading is there, except perhaps in the slots that the append tried. So is the highest number that read back when it began. The interrupted reading is whole or absent, and once it's been found, it counts as acknowledged. |
| A discard | Each reading up to its number is whole or gone, and the others are unharmed. Discarding again finishes the job. |

## Limits
### Wrong and old records
- **Four or more cells that change under a record can give a wrong one.** If the four are drawn at
  random, about one set in 2,600 does. Those odds aren't for other patterns, and a dead 32-bit word can
  give a wrong record.
- **A failing cell, or a row that's too frozen to erase, may bring back an old record.** That can happen
  to a slot that would otherwise read as `:damaged`, and to an old or a discarded reading, so a discard is
  no secure wipe.
- **A format that fails may leave an old record readable.**

### Cuts and lost rows
- **A cut in a write or an inspection can lose that row's record.**
- **A cut in opening the store may cost a spare.**
- **A damaged row whose three pointers all aim at one cell may have no safe step left.** The write then
  changes the remaining cells at once, and a cut there could leave a wrong record. Only a test that builds
  such a row has reached one.
- **A good row can be retired if it comes to look like a retired one.** Retired rows are marked with
  digits of pi. A failing cell or a cut can do it to a row whose record resembles that mark, and so can a
  cut whose cells are chosen for it.

### A different number of slots
- **Opening with more slots than were formatted isn't supported,** and can lose records.
- **With too few, a missing slot's damaged row can't be told from a spare.** A slot that moves there won't
  be found with the full count. It then reads as `:damaged`, or as an old copy that was too frozen to erase.
- **After a format that changed the count, opening with too few slots can bring back a frozen record from
  before it.**

### A log's slots
- **Clear used slots before a log starts in them,** by writing zeros or formatting. About one plain record
  in 65,536 passes for a reading, but a record of zeros never does.
- **Give the same run of slots each time.** In another run, the old readings count as plain records. So
  nearly all of them look empty, but a long log that's opened with the wrong run can list false readings.
- **A log's rules hold from one format to the next.** A format can't remove a reading or a tombstone from
  a frozen row, and a later log in the same run may find it again.

### A log's numbers
- **If the newest reading is lost to a cut inspection, a plain write or a failing cell, a restart may reuse
  its number.** Once it's discarded, the same goes for its tombstones, and the numbers that they stand for.
  A discard leaves two or more, unless it's cut or a row fails in it.
- **If an append is cut, and a cell fails under the newest reading before another append succeeds, there
  may be nothing left to carry on from.** The log then goes back to the highest number that reads back. With
  only two working slots, that can be a very old one, or none, and then it starts again from 1.

### Wear and row writes
- **Discarding shortens a log's life.** Discarding after every ten readings about halves it, and discarding
  after each one cuts it to a third.
- **A record takes several row writes, and more on a worn row.** A healthy row takes up to nine, or about 20
  for a tested spare's first record. A row with 20 stuck cells takes about 30, and a move from a frozen row
  takes nearly 900. An inspection takes about 80.

### Older versions
- **Memory has to be formatted again if it was written by a version with only the 16-bit check.** Its
  records aren't carried over, and most of them read as `:damaged`.
- **Firmware from before discards starts the numbers again, if every reading was discarded.** It takes a
  tombstone for an empty slot.

## Speed
bench/store.stet fills stores and times them. The last line is from slow/largest.stet, which takes a
minute or two and is run by hand. These are from one core of an x86-64 server, and include the
simulated chip. A write takes another pass each time that it finds more stuck cells. It also reads
every spare, at 7 to 25 ns each, in case failing cells have made one pass for its slot's row.

| Slots | Spares | Stuck cells in each row | Read | Write | Pointers per record | Rows retired |
|-:|-:|-:|-:|-:|-:|-:|
| 65,536 | 64 | 0 | 20 ns | 1 µs | 0 | 0 |
| 65,536 | 64 | 5 | 20 ns | 2.5 µs | 0 | 0 |
| 65,536 | 64 | 15 | 25 ns | 5 µs | 0.05 | 0 |
| 65,536 | 64 | 25 | 30 ns | 9 µs | 1.5 | 16 |
| 4,096 | 4,096 | 30 | 30 ns | 110 µs | 2.5 | 2,536 |
| 256 | 65,536 | 30 | 45 ns | 1.8 ms | 2.5 | 144 |
| 65,536 | 65,536 | 30 | 45 ns | 2.2 ms | 2.5 | 40,974 |

An inspection takes 5 to 10 µs. So does testing a spare on opening, which happens once for a damaged
spare, and every time for one that's too worn to show that it's retired.

bench/log.stet times a log. On healthy rows with two spares, an append takes about 0.6 µs, whether the
log has 2 slots or 65,536. Its other calls read every slot, which for 65,536 takes 3 ms, or 7 ms for the
whole list, and so does an append whose newest reading is damaged. A discard also makes a write for each
reading that it removes. All 65,536 take about 40 ms, or half a minute with as many spares.

## What's proved
The proofs are about calls that return, so they don't rule out a panic. They say what a cut can
leave in a row, but **none of them says what a restart then finds.**

### The codec
These hold for every record and every set of stuck cells.
- An encoded row decodes to its record and slot, and agrees with the stuck cells.
- No other such row spends fewer pointers, and `encode` only gives up if there's none.
- If any mask fits, no pointer is spent, unless all nine of a pointer's cells are stuck.
- If a row decodes, then with any one, two or three of its cells changed it decodes to the same record
  and slot, or to nothing. The proof uses a table of what each cell adds to the checks, which the build
  tests in full.

### Cuts
These hold for each row write that a store's `write`, `inspect` or `open` makes, and whichever of its cells
change, so long as the row still holds what was last read from it.
- The row is left with no record, the one that it had just before, or one that the call may put there,
  each with its slot. For `write`, that's the new record, or in the slot's own row the one that it began
  with. For `inspect`, it's the one that the inspected row began with. For `open`, there's none.
- There's one exception. If each cell that's left to change would by itself complete some other record, a
  write or an inspection may write its own record whole. That this takes three pointers at one cell is
  worked out by hand.

### Records
These hold as long as the power stays on, and the cells keep what was last read from them.
- After a write succeeds, `read` returns exactly that record.
- A write leaves every other record readable, and its slot's old one too if it fails with `:no_room`.
  An inspection leaves them all readable, except its own row's if it fails with `:record_lost`.
- A write or an inspection only reports a record lost if its row can no longer hold it, or had lost it
  already.
- After any such calls, `open` with the same number of slots finds each of those records again,
  whichever cells had failed before it was written. There's one exception: a later call, even `open`,
  may try to erase a spare and leave it passing for that slot's row. That this takes another failing
  cell is only tested.

Each of those is a claim about one call, and terms/recovery.stet says how they fit together.

### Rows
Here "the mark" is the pattern that a retired row is overwritten with.
- A write takes the first row that can hold its record, and its receipt has the fewest pointers that
  the row's stuck cells allow. It skips a row that shows the mark. It also skips one that a restart would
  overlook, because a later row passes for the slot's and is frozen, retired or another slot's.
- A write is only refused if there's no such slot, or if neither the slot's row nor any free spare will
  do. Apart from those that it skips, it only gives up a row that can't hold the record, or a spare that
  can't be erased.
- By the time a write succeeds, each row that it retired shows the mark, or was given the mark and
  didn't show it when it was read back. That Store never uses or writes such a row again.
- A write never moves another slot or writes its row, and no two slots ever share a row.
- A write's retries on one row come to an end, whatever its cells do.
- A read writes nothing, reads at most one row, and only returns a record that the row decodes to for
  that slot.
- `open` only writes to spares in which it found no record. Afterward every spare is free, unless it
  holds a record, shows the mark, or was tested and couldn't show it.
- `open` reserves just the spares in which it finds a record of a slot beyond its count. That Store
  never writes one or moves a slot to it, and `inspect` reports those rows, and no others, as `:reserved`.

### Logs
These hold whatever the cells do.
- An append only makes ordinary writes. It never writes the row of a slot outside the log, or of the
  slot that it goes by. That's the newest reading's, if it finds that number there, and otherwise the one
  with the highest number that it finds, as on opening.
- It tries the slots in order, each with the reading and the next number, and stops at the first that
  succeeds. Only then is the number used. It fails with `:no_room` only once it has tried every slot
  but the one that it goes by.
- Opening, `latest` and `list_after` write nothing, and read every slot. Of the readings that they find,
  `latest` returns the highest, and `list_after` returns just those above its number, in order. Opening
  carries on from the highest too, unless it finds a tombstone that's higher still.
- A discard up to N only makes ordinary writes, of tombstones, to the log's own slots. It never writes
  one in which it last read a reading above N.
- It writes the slot in which it found the highest number last, if at all, and only once another slot
  has taken a tombstone with at least that number.
- It only succeeds once each reading up to N that reads back has been overwritten or reported lost. If it
  returns 0, or fails with `:no_such_slot`, it has written nothing.
- A reading's record unpacks to that reading and number, and a tombstone's to that tombstone. Neither
  a tombstone nor a record of zeros is a reading.

## What's only tested
- The layout of a row and the count of its spent pointers are compared with a plain decoder's. The claims
  take `decode` and `pointers_spent` as given.
- Tolerance is compared with a plain version, and tried with cells that are chosen to do harm. That
  includes the promises that any 5 stuck cells can be masked and any 8 survived.
- `format`, `spares_left`, a receipt's count of retired rows and the rest of what `inspect` reports are
  only tested. The store is compared with a model that knows every stuck cell and searches all 131,072
  masks. It's also run on chips that wear out in the middle of writes and inspections.
- Tests check that the mark is recognized through 64 stuck cells, that a retired row stays out of use after
  a restart, and that a row is erased whenever its working cells allow it.
- They check that a restart or a format doesn't retire a sound row, and that a cut in a format or an
  inspection doesn't either.
- They check what each slot reads as after a cut in a write, an inspection or a format, and that no old copy
  is left to come back. Each row write is cut, with sets of cells that are solved for so as to pass the checks.
- They check that a healthy row takes under ten row writes for a record, and that those change no cell twice.
- They check that `open` with the full count finds every record again, after calls with too few slots.
- They check what a restart finds after a cut in an append, a discard or `Store.open`, that no number is used
  twice across restarts, and that each reading is listed once. The power is cut again and again, on rows that
  freeze, fail and wear out.
- They check that a cut append keeps the highest number through a restart, whichever readings are damaged.
- They check a discard's count, that it goes on past a refusal and only fails with `:no_room` if a reading
  stays, that removed readings stay gone, and which number and slot the next append takes.
- The odds that another record passes for a reading are worked out as if the log's hash were random, and
  compared with counts.

The other figures on this page were measured, and no test checks them, apart from a log's 20,000 readings.

## Working on the package
NOTES.md has the rules that must always hold. Before a change lands, it has to pass
`stet prove --thorough` and `stet test --thorough --scripts`.

| Where | What's there |
|-|-|
| stuckbits.stet, log.stet | These are the store and the log. |
| codec.stet, coding/ | These work out what a row or a reading's record should hold, and plan a row's safe steps. They touch no memory. |
| device/ | This changes one row at a time. It takes the steps, stores and erases, marks rows and tests their cells. |
| terms/, each proofs/ | These define the words that the claims use, and give the reasons why the claims hold. |
| test/ | This has the tests of the whole package, and the gate's two scripts. A module's own tests are beside it. test/rig.tests has the chip, store and log that they share, and helpers.tests has their inputs and ways to harm a chip. |
| test/cuts/ | This has the tests of power cuts. A new case goes in store_cases.tests or log_cases.tests, and the other files cut calls on chips that wear at random. |
| bench/, slow/ | These have the timing programs, and the runs that are too long for the gate. |
