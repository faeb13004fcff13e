// Inspects and writes rows whose cells are wearing out, until no spare is left and beyond.

import random
import stuckbits { Problem, Record, Store }
import ../cells { Cells }
import ../helpers { random_record, truly_stuck }
import ../plain
import ../simulated { Chip }

const slot_count = 3
const row_count = 5

// What a slot must read as after a call that was refused. It's none if its record is lost.
fn after_refusal(problem: Problem, acknowledged: Record?) -> Record? {
  expect problem is :no_room | :record_lost
  if problem == :no_room { acknowledged } else { none }
}

// Returns how many inspections were refused.
fn run(seed: Int) -> Int {
  var rng = random.new(seed), chip = Chip.wearing(row_count, 2, u32(rng.between(60, 400)), seed)
  var store = with Cells = edit chip { Store.format(slot_count) }
  var records = List<Record?>.filled(slot_count, [u8(0); 22])
  var refused_inspections = 0

  while records.any(record => record is not none) {
    with Cells = edit chip {
      if rng.chance(0.3) {
        slot = rng.below(slot_count)
        record = random_record(edit rng)
        records[slot] = {
          _ = store.write(slot, record)
          some(record)
        } catch problem {
          after_refusal(problem, records[slot])
        }
      } else {
        row = u32(rng.below(row_count))
        held = Cells.read(row)
        _ = store.inspect(row) catch problem {
          entry = plain.decode(held) else panic("only a row with a record has one to refuse")
          records[entry.slot] = after_refusal(problem, records[entry.slot])
          expect store.spares_left() == 0
          refused_inspections += 1
        }
      }

      if rng.chance(0.1) { store = Store.open(slot_count) }
      for slot, expected in records {
        if expected is some(kept) {
          expect store.read(slot) == kept
        } else {
          expect store.read(slot) fails :damaged
        }
      }
    }
  }

  refused_inspections
}

test "as inspections wear cells out, a slot has its last record or was reported lost" (seed: Int) {
  _ = run(seed)
}

// Some inspections are refused in this run.
expect run(94489280529) > 0

// The cells that wear out as an inspection ends count as the first of the further failures.
test "an inspection counts every cell that was stuck, and none that works" (seed: Int) {
  var chip = Chip.wearing(2, 2, 200, seed)
  var store = with Cells = edit chip { Store.format(1) }
  row = each(u32(0), 1)
  loop {
    before = truly_stuck(chip, row)
    health = with Cells = edit chip { store.inspect(row) }
    :in_use(_, wear) | :spare(wear) = health else break
    expect before.cells.count() <= wear.stuck_cells <= chip.stuck_cells(row).count()

    reported = wear.tolerance else break
    unseen = chip.stuck_cells(row).count() - wear.stuck_cells
    expect plain.tolerance(before) is some(earlier) and reported <= earlier
    if unseen <= reported {
      expect plain.tolerance(truly_stuck(chip, row)) is some(left) and left >= reported - unseen
    }
  }
}
