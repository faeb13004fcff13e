// Restarts with fewer slots than were formatted, and with all of them again, as rows wear out.

import random
import stuckbits { Record, Store }
import ../cells { Cells }
import ../helpers { first_cells, freeze, random_record }
import ../plain
import ../simulated { Chip }

const slot_count = 5
const row_count = 12

// Cells keep their values as they fail here, so no record may ever be lost.
test "whatever is done with too few slots, every record is there with all of them" (seed: Int) {
  var rng = random.new(seed), chip = Chip.new(row_count)
  var store = with Cells = edit chip { Store.format(slot_count) }
  var records = List<Record>.filled(slot_count, [0; 22])
  var row_of = List.filled_by(slot_count, slot => u32(slot))

  for _ in 0..80 {
    (slot, row) = (rng.below(slot_count), u32(rng.below(row_count)))
    before = row_of.map(used => chip.peek(used))
    match rng.below(10) {
      0 => freeze(edit chip, row_of[slot], first_cells(min(rng.between(60, 300), 256)))
      1..=2 => store = with Cells = edit chip { Store.open(rng.between(0, slot_count)) }
      3 => {
        is_missing = plain.decode(chip.peek(row)) is some(held) and held.slot >= store.slot_count()
        health = with Cells = edit chip { store.inspect(row) }
        expect (health == :reserved) == is_missing
      }
      else => with Cells = edit chip {
        record = random_record(edit rng)
        {
          row_of[slot] = store.write(slot, record).row
          records[slot] = record
        } catch problem {
          expect problem == if slot < store.slot_count() { :no_room } else { :no_such_slot }
        }
      }
    }

    with Cells = copy chip {
      for given in 0..store.slot_count() { expect store.read(given) == records[given] }
      for missing in store.slot_count()..slot_count {
        expect Cells.read(row_of[missing]) == before[missing]
      }

      full = Store.open(slot_count)
      for kept, record in records { expect full.read(kept) == record }
    }
  }
}
