# stuckbits

A Stet package that keeps worn memory useful. It reads back each write to find the cells that are
stuck, and solves a few parity equations for a mask that makes the record agree with them. Three
repair pointers cover what no mask can, and a row that still can't hold its record is retired for a
spare. Reading needs no list of bad cells: it takes one row, three table lookups and some XORs.

A row of 256 cells holds a record of 22 bytes. Any 5 stuck cells can be masked, a row with any 8 still
holds every record, and most rows last to about 25. Masks' selectors and pointers may be among them.

## Using it
Add the package with `stet add DIR ring/stuckbits`, where DIR is this folder.

```stet
import ring/stuckbits { Store }
import ring/stuckbits/cells { Cells }
import ring/stuckbits/simulated { Chip }

fn main() {
  var chip = Chip.new(8)  // Eight rows: six for slots, and two spares.
  for cell in [3, 90, 220] { chip.stick(0, cell, true) }

  with Cells = edit chip {
    var store = Store.format(6)  // Only do this once, since it clears every slot.
    _ = store.write(0, [u8(72); stuckbits.record_size])

    store = Store.open(6)  // After a restart, give the same number of slots.
    Console.print("{store.read(0)[0]}")  // 72

    if store.inspect(0) is :in_use(_, wear) and wear.tolerance is some(more) {
      // 3 stuck, and room for 5 more
      Console.print("{wear.stuck_cells} stuck, and room for {more} more")
    }
  }
}
```

| Call | What it does |
|-|-|
| `Store.format(slots)` | Fills up to 65,536 slots with zeros. The remaining rows are spares. |
| `Store.open(slots)` | Finds the records again, from the cells alone. |
| `write(slot, record)` | Returns the row it used, the pointers it spent and how many rows it retired. With no spare that will do, it fails with `:no_room` and keeps the old record, or with `:record_lost` if failing cells have taken that too. |
| `read(slot)` | Returns the record, or fails with `:damaged` if it finds that a cell has changed since. |
| `inspect(row)` | Reports a row's use, stuck cells, spent pointers and remaining tolerance. It flips every cell twice, so call it sparingly. |
| `spares_left()` | Counts the rows that are still free. |

`Chip.wearing` simulates cells that wear out as they're written. For real memory, provide the three
operations of the `Cells` port in cells.stet. To place rows yourself, use `encode`, `decode` and
`tolerance` in codec.stet, which also describes the format.

`stet run demo/main.stet` wears out a smart ring's memory, and shows its rows as they go.

## Speed
test/largest.stet fills 65,536 slots and times them. These are from one core of an x86-64 server, and
include the simulated chip. A write takes another pass each time that it finds more stuck cells.

| Stuck cells in each row | Read | Write | Pointers per record | Rows retired |
|-:|-:|-:|-:|-:|
| 0 | 15 ns | 44 ns | 0 | 0 |
| 5 | 20 ns | 0.5 µs | 0 | 0 |
| 15 | 25 ns | 1.8 µs | 0.05 | 0 |
| 25 | 30 ns | 3.4 µs | 1.5 | 16 |
| 30 | 30 ns | 9 µs | 2.5 | 41,186 |

## What's proved
- A write only succeeds once the slot's row has been read back, and it doesn't write there again.
- Before it succeeds, it has run the retirement of every row that it tried and couldn't use.
- A write never moves another slot or touches its row, and no two slots ever share a row.
- A read writes nothing, reads at most one row, and only returns a record that the row decodes to for
  that slot.
- The retries on one row come to an end, whatever its cells do.

That the row which was read back decodes to the record is **checked on every write**.

These are **only tested**:
- Encoding, decoding, and spending the fewest pointers. They're compared with a plain decoder and a
  search of all 131,072 masks.
- That a write succeeds whenever a row can hold it, that a retired row stays out of use, that `open`
  finds every record, and that a refused write keeps the old one. The store is compared with a model
  that knows every stuck cell, and run on chips that wear out in the middle of writes.
- `inspect` and the tolerance that it reports, and that one changed cell never gives a wrong record.

NOTES.md has the rules, and says what can happen once a cell fails under a stored record.
