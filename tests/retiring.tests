// Cuts formats, inspections and restarts on chips whose rows are all good.

import random
import ../bits { Bits }
import ../device/rows
import ../helpers { RowWrite, first_cells, random_bits, random_record }
import ../simulated { Chip }
import ./rig { Call, Rig }

const slot_count = 2
const row_count = 4

// A row with eight stuck cells or fewer holds any record.
fn good_chip(seed: Int) -> Chip {
  var chip = Chip.new(row_count), rng = random.new(seed)
  for row in u32(0)..row_count {
    for _ in 0..rng.below(9) { chip.stick(row, rng.below(256), rng.chance(0.5)) }
  }

  chip
}

// Returns the chip as the cut left it, once it has checked a restart on a copy.
fn cut_and_check(start: Rig, call: Call, write: RowWrite, cells: Bits) -> Chip {
  var rig = copy start
  rig.chip.cut_power(write.after_writes, cells)
  _ = rig.attempt(call)
  rig.chip.restore_power()

  chip = copy rig.chip
  rig.restart()
  expect rig.inspect(write.row) != :retired
  chip
}

test "no cut in a format, an inspection or a restart retires a good row" {
  seed = each(0..40)
  var rng = random.new(seed), rig = Rig.new(good_chip(seed), slot_count)
  for _ in 0..6 {
    _ = rig.write(rng.below(slot_count), random_record(edit rng))
    call: Call = if rng.chance(0.3) { :format } else { :inspect(u32(rng.below(row_count))) }

    // The restart is cut too, on a chip that the first cut left.
    for next in [call, :open] {
      var whole = copy rig, chips: List<Chip> = [rig.chip]
      var held = List.filled_by(row_count, row => rig.chip.peek(u32(row)))
      for write in whole.attempt(next) {
        var sets: List<Bits> = [bits.ones, first_cells(32 * rng.below(8)), random_bits(edit rng)]

        // Only where a format clears a record may a cut be chosen to imitate the mark.
        if next != :format { sets.push(held[write.row].xor(rows.retired_mark)) }
        for cells in sets { chips.push(cut_and_check(rig, next, write, cells)) }
        held[write.row] = held[write.row].xor(write.changed)
      }

      rig.chip = chips[rng.below(chips.size)]
    }

    rig.restart()
  }
}
