// Cuts formats, inspections and restarts on chips whose rows are all good.

import random
import stuckbits { Store }
import ../../bits { Bits }
import ../../cells { Cells }
import ../../device/marks
import ../../helpers { RowWrite, first_cells, random_bits, random_record }
import ../../simulated { Chip }
import ../rig { Call, Rig }

const slot_count = 2
const row_count = 4

// A row with eight stuck cells or fewer holds any record.
fn good_chip(seed: Int) -> Chip {
  var chip = Chip.new(row_count), rng = random.new(seed)
  for row in u32(0)..row_count {
    for _ in 0..rng.below(9) { chip.stick(row, rng.below(256), rng.chance(0.5)) }
  }

  chip
}

// The chip once a write has changed just these of its cells.
fn after_write(start: Chip, write: RowWrite, cells: Bits) -> Chip {
  var chip = copy start
  with Cells = edit chip {
    Cells.write(write.row, Cells.read(write.row).xor(write.changed.intersection(cells)))
  }

  chip
}

// No slot ever needs a spare here.
fn expect_no_row_retired(take chip: Chip) {
  with Cells = take chip {
    expect Store.open(slot_count).spares_left() == row_count - slot_count
    for row in u32(0)..slot_count { expect not marks.is_marked_retired(Cells.read(row)) }
  }
}

test "no cut in a format, an inspection or a restart retires a good row" {
  set_time_limit(120s)
  seed = each(0..40)
  var rng = random.new(seed), rig = Rig.new(good_chip(seed), slot_count)
  for _ in 0..6 {
    _ = rig.write(rng.below(slot_count), random_record(edit rng))
    call: Call = if rng.chance(0.3) { :format } else { :inspect(u32(rng.below(row_count))) }

    // The restart is cut too, on a chip that the first cut left.
    for next in [call, :open] {
      var chip = copy rig.chip, chips: List<Chip> = [rig.chip]
      for write in rig.row_writes(next) {
        var sets: List<Bits> = [bits.ones, first_cells(32 * rng.below(8)), random_bits(edit rng)]

        // Only where a format clears a record can a cut be chosen to imitate the mark.
        if next != :format { sets.push(chip.peek(write.row).xor(marks.retired_mark)) }
        for cells in sets { chips.push(after_write(chip, write, cells)) }
        chip = after_write(chip, write, bits.ones)
      }

      chips.dedup_by(cut => List.filled_by(row_count, row => cut.peek(u32(row))))
      for cut in chips { expect_no_row_retired(cut) }
      rig.chip = chips[rng.below(chips.size)]
    }

    rig.restart()
  }
}
