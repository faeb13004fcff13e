# stuckbits

A Stet package that keeps worn memory useful. It reads back each write to find the cells that are
stuck, and solves a few parity equations for a mask that makes the record agree with them. Three
repair pointers cover what no mask can, and a row that still can't hold its record is retired for a
spare. Reading needs no list of bad cells: it takes one row, three table lookups and some XORs.

A row of 256 cells holds a record of 22 bytes. Any 5 stuck cells can be masked, a row with any 8 still
holds every record, and most rows last to about 25. Masks' selectors and pointers may be among them.

If one, two or three cells of a row change under a record, `read` returns that record or fails with
`:damaged`. Four or more may get through, and give a wrong record: about one set of four in 2,600 does.

**Format memory again if it was written by a version with only the 16-bit check.** Its records aren't
carried over, and most of them read as `:damaged`.

## Using it
Add the package with `stet add DIR ring/stuckbits`, where DIR is this folder.

```stet
import ring/stuckbits { Store }
import ring/stuckbits/cells { Cells }
import ring/stuckbits/simulated { Chip }

fn main() {
  var chip = Chip.new(8)  // Eight rows: six for slots, and two spares.
  for cell in [3, 90, 220] { chip.stick(0, cell, true) }

  with Cells = edit chip {
    var store = Store.format(6)  // Only do this once, since it clears every slot.
    _ = store.write(0, [u8(72); stuckbits.record_size])

    store = Store.open(6)  // After a restart, give the same number of slots.
    Console.print("{store.read(0)[0]}")  // 72

    if store.inspect(0) is :in_use(_, wear) and wear.tolerance is some(more) {
      // 3 stuck, and room for 5 more
      Console.print("{wear.stuck_cells} stuck, and room for {more} more")
    }
  }
}
```

| Call | What it does |
|-|-|
| `Store.format(slots)` | Fills up to 65,536 slots with zeros. The remaining rows are spares, unless they're retired or too frozen to erase. If no row will do for some slot, it fills the others and fails with `:record_lost`. |
| `Store.open(slots)` | Finds the records again, from the cells alone. It erases damaged spares, and frees those that still work. It reserves rows that hold records of slots beyond the count, as below. |
| `write(slot, record)` | Returns the row it used, the pointers it spent and how many rows it retired. With no spare that will do, it fails with `:no_room` and keeps the old record, or with `:record_lost` if failing cells have taken that too. |
| `read(slot)` | Returns the record, or fails with `:damaged` if it finds that a cell has changed since. |
| `inspect(row)` | Reports a row's use, stuck cells, spent pointers and remaining tolerance. It flips every cell twice, so call it sparingly. If that wears cells out, it writes the record again, and can fail as a write does. A `:retired` or `:reserved` row is left alone. |
| `spares_left()` | Counts the rows that are still free. |

`Chip.wearing` simulates cells that wear out as they're written. For real memory, provide the three
operations of the `Cells` port in cells.stet. To place rows yourself, use `encode`, `decode` and
`tolerance` in codec.stet, which also describes the format.

`stet run demo/main.stet` wears out a smart ring's memory, and shows its rows as they go.

## Opening with a different number of slots
The memory doesn't record how many slots it has. If `open` is given too few, as when firmware is rolled
back, each row in which it finds a sound record of a missing slot is reserved. That Store never writes
the row or moves a slot to it, `spares_left` doesn't count it, and `inspect` reports `:reserved`. Reading
or writing a missing slot fails with `:no_such_slot`, and its record is there again with the full count.
`format` frees reserved rows, unless they're too frozen to erase.

There are two limits:
- **A missing slot's damaged row can't be told from a spare.** A slot that moves there won't be found
  with the full count. It then reads as `:damaged`, or as an old copy that was too frozen to erase.
- **Opening with more slots than were formatted isn't supported,** and can lose records.

## Speed
test/largest.stet fills stores and times them. The last line is from slow/largest.stet, which takes a
minute or two and is run by hand. These are from one core of an x86-64 server, and include the
simulated chip. A write takes another pass each time that it finds more stuck cells. It also reads
every spare, at 7 to 25 ns each, in case failing cells have made one pass for its slot's row.

| Slots | Spares | Stuck cells in each row | Read | Write | Pointers per record | Rows retired |
|-:|-:|-:|-:|-:|-:|-:|
| 65,536 | 64 | 0 | 20 ns | 0.45 µs | 0 | 0 |
| 65,536 | 64 | 5 | 20 ns | 0.9 µs | 0 | 0 |
| 65,536 | 64 | 15 | 25 ns | 2 µs | 0.05 | 0 |
| 65,536 | 64 | 25 | 30 ns | 4 µs | 1.5 | 16 |
| 4,096 | 4,096 | 30 | 30 ns | 60 µs | 2.5 | 2,536 |
| 256 | 65,536 | 30 | 30 ns | 1.3 ms | 2.5 | 144 |
| 65,536 | 65,536 | 30 | 25 ns | 1.5 ms | 2.5 | 40,974 |

## What's proved
**Of the codec,** for every record and every set of stuck cells:
- An encoded row decodes to its record and slot, and agrees with the stuck cells.
- No other such row spends fewer pointers, and `encode` only gives up if there's none.
- If any mask fits, no pointer is spent, unless all nine of a pointer's cells are stuck.
- If a row decodes, then with any one, two or three of its cells changed it decodes to the same record
  and slot, or to nothing. The proof uses a table of what each cell adds to the checks, which the build
  tests in full.

**Of records,** as long as the cells keep what was last read from them:
- After a write succeeds, `read` returns exactly that record.
- A write leaves every other record readable, and its slot's old one too if it fails with `:no_room`.
  An inspection leaves them all readable, except its own row's if it fails with `:record_lost`.
- A record is only reported lost if its row can no longer hold it, or had lost it already.
- After any such calls, `open` with the same number of slots finds each of those records again,
  whichever cells had failed before it was written. The exception is a spare that a later call tries
  to erase, and that's left with an entry for that slot. That this takes another failure is only tested.

Each of those is a claim about one call, and terms/recovery.stet says how they fit together.

**Of rows:**
- A write takes the first row that can hold its record, and its receipt has the fewest pointers that
  the row's stuck cells allow. It's only refused if there's no such slot, or if neither the slot's row
  nor any free spare will do. It passes over a row that shows the retirement mark, and one that's
  outranked: a later row passes for the slot's, and is frozen, retired or another slot's. Otherwise it
  only gives up a row that can't hold the record, or a spare that can't be erased.
- `open` only writes to a spare that it has read without a record. It reserves just the spares that it
  finds with a record of a slot beyond its count. That Store never writes one or moves a slot to it, and
  `inspect` reports those rows, and no others, as `:reserved`.
- After `open`, every spare is free unless it holds an entry, shows the mark, or was given the mark
  and didn't show it.
- By the time a write succeeds, each row that it retired shows the mark, or was given the mark
  and didn't show it when it was read back. That Store never uses or writes such a row again.
- A write never moves another slot or touches its row, and no two slots ever share a row.
- A read writes nothing, reads at most one row, and only returns a record that the row decodes to for
  that slot.
- The retries on one row come to an end, whatever its cells do.

The proofs are about calls that return, so they don't rule out a panic.

These are **only tested**:
- That a row has the layout that codec.stet describes, and how its spent pointers are counted. The
  claims take `decode` and `pointers_spent` as given, and tests compare them with a plain decoder.
- Tolerance, including that any 5 stuck cells can be masked and any 8 survived. It's compared with a
  plain version, and tried with cells that are chosen to do harm.
- `format`, `spares_left`, a receipt's count of retired rows, and the rest of what `inspect` reports.
  The store is compared with a model that knows every stuck cell and searches all 131,072 masks. It's
  also run on chips that wear out in the middle of writes and inspections.
- That the mark is recognized through 64 stuck cells, that a retired row stays out of use after a
  restart, and that a row is erased whenever its working cells allow it.
- That a restart or a format doesn't retire a sound row.
- That after calls with too few slots, `open` with the full count finds every record again.

NOTES.md has the rules, and says what can happen once a cell fails under a stored record.
