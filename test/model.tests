// Runs the store against a plain list of records, as a user of the package would see it. The model
// gets its answers from plain.tests, and none from the codec.

import random
import stuckbits { Store, Wear }
import ../cells { Cells }
import ../codec { Entry }
import ../helpers { freeze, freeze_some, random_record, truly_stuck }
import ../plain
import ../simulated { Chip }

const slot_count = 3
const row_count = 7

type Slot = Int where 0 <= it < slot_count
type Row = u32 where it < row_count
type Step = write(Slot) | freeze_some(Row) | freeze_all(Row) | inspect(Row) | restart

fn true_wear(chip: Chip, row: u32) -> Wear {
  held = chip.peek(row)
  Wear {
    stuck_cells: chip.stuck_cells(row).count(),
    pointers_spent: if plain.decode(held) is none { 0 } else { plain.pointers_spent(held) },
    tolerance: plain.tolerance(truly_stuck(chip, row)),
  }
}

// Cells only fail between calls here, and keep their values, so no record may ever be lost.
fn run(steps: [Step], seed: Int) {
  var rng = random.new(seed), chip = Chip.new(row_count)
  var store = with Cells = edit chip { Store.format(slot_count) }
  var records = List.filled(slot_count, [u8(0); 22]), row_of: List<u32> = [0, 1, 2]
  var next_spare: u32 = slot_count

  for step in steps {
    match step {
      :write(slot) => {
        entry = Entry { slot, record: random_record(edit rng) }

        // The model knows every stuck cell, and takes the first row that can hold the entry.
        var row = row_of[slot], rows_retired = 0
        var fewest = plain.fewest_pointers(entry, truly_stuck(chip, row))
        while fewest is none and next_spare < row_count {
          (row, next_spare) = (next_spare, next_spare + 1)
          fewest = plain.fewest_pointers(entry, truly_stuck(chip, row))
          rows_retired += 1
        }

        with Cells = edit chip {
          if fewest is some(pointers) {
            receipt = store.write(slot, entry.record)
            expect receipt.row == row and receipt.pointers_spent == pointers
            expect receipt.rows_retired == rows_retired
            (records[slot], row_of[slot]) = (entry.record, row)
          } else {
            expect store.write(slot, entry.record) fails :no_room
          }
        }
      }
      :freeze_some(row) => freeze_some(edit chip, row, 12, edit rng)
      :freeze_all(row) => freeze(edit chip, row)
      :inspect(row) => {
        expected = true_wear(chip, row)
        match with Cells = edit chip { store.inspect(row) } {
          :retired => expect row < next_spare and not row_of.has(row)
          :reserved => panic("no slot is missing")
          :spare(wear) => expect not row_of.has(row) and wear == expected
          :in_use(slot, wear) => expect row_of[slot] == row and wear == expected
        }
      }
      :restart => store = with Cells = edit chip { Store.open(slot_count) }
    }

    with Cells = edit chip {
      for slot, record in records { expect store.read(slot) == record }
    }
  }
}

test "the store agrees with a model that knows every stuck cell" (steps: List<Step>, seed: Int) {
  set_time_limit(120s)
  run(steps, seed)
}

test "it still agrees through long runs that use up every row" (seed: Int) {
  set_time_limit(120s)
  var rng = random.new(seed), steps = List<Step>()
  for _ in 0..200 {
    row = u32(rng.below(row_count))
    steps.push(match rng.below(100) {
      0 => :freeze_all(row)
      1..=14 => :freeze_some(row)
      15..=24 => :inspect(row)
      25..=34 => :restart
      else => :write(rng.below(slot_count))
    })
  }

  run(steps, seed)
}

test "cells that stick at the wrong value don't affect later writes" (seed: Int) {
  var rng = random.new(seed), chip = Chip.new(row_count)
  var store = with Cells = edit chip { Store.format(slot_count) }
  for _ in 0..60 {
    for _ in 0..4 {
      chip.stick(u32(rng.below(row_count)), rng.below(256), rng.chance(0.5))
    }

    slot = rng.below(slot_count)
    record = random_record(edit rng)
    with Cells = edit chip {
      _ = store.write(slot, record) catch problem {
        expect problem is :no_room | :record_lost
        expect store.spares_left() == 0
        continue
      }

      expect store.read(slot) == record and Store.open(slot_count).read(slot) == record
      if rng.chance(0.3) { store = Store.open(slot_count) }
    }
  }
}
