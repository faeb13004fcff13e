// Cuts a store's calls in cases that are set up by hand. A new case of a cut write, inspection,
// format or opening goes here.

import random
import stuckbits { Record, Wear }
import stuckbits/log { Numbered }
import ../../bits
import ../../helpers { count_record, cut_sets, filled, first_cells, freeze }
import ../../simulated { Chip }
import ../rig { Rig }

// Every other slot has to read as it did at the start.
fn expect_one_of(start: Rig, rig: Rig, slot: Int, allowed: [Record?]) {
  before = start.records()
  for other, record in rig.records() {
    expect if other == slot { allowed.has(record) } else { record == before[other] }
  }
}

test "a cut write leaves the old record, the new one or damage, and can be made again" {
  var start = Rig.new(Chip.new(8))
  _ = start.write(0, filled(1))
  var rigs = start.after_each_cut(:write(0, filled(2)), cut_sets())
  for edit rig in rigs {
    expect_one_of(start, rig, 0, [filled(1), filled(2), none])
    expect rig.write(0, filled(2)).row == 0
  }
}

test "so does one on a worn row" {
  seed = each(0..10)
  var start = Rig.new(Chip.new(8)), rng = random.new(seed)
  while start.chip.stuck_cells(0).count() < 20 { start.chip.freeze(0, rng.below(256)) }
  _ = start.write(0, filled(1))
  for rig in start.after_each_cut(:write(0, filled(2)), cut_sets(seed)) {
    expect_one_of(start, rig, 0, [filled(1), filled(2), none])
  }
}

test "a cut move to a spare doesn't take over another slot" {
  var start = Rig.new(Chip.new(8)), chosen = bits.zeros
  for slot in 0..6 { _ = start.write(slot, filled(72)) }
  freeze(edit start.chip, 3)
  for cell in [0, 4, 177, 182, 184, 185, 188, 189, 191, 193] { chosen.flip(cell) }

  for rig in start.after_each_cut(:write(3, count_record(595)), cut_sets() + [chosen]) {
    expect_one_of(start, rig, 3, [filled(72), count_record(595)])
  }
}

test "a cut move leaves no old copy for a later cut to bring back" {
  // No other record fits in row 0, but its pointers still work, and can erase this one.
  var start = Rig.new(Chip.new(8))
  _ = start.write(0, filled(1))
  freeze(edit start.chip, 0, first_cells(229))

  for moved in start.after_each_cut(:write(0, filled(2)), [bits.ones]) {
    for rig in moved.after_each_cut(:write(0, filled(3)), [bits.ones]) {
      expect_one_of(moved, rig, 0, [moved.records()[0], filled(3), none])
    }
  }
}

test "a cut inspection leaves the record or damage" {
  var start = Rig.new(Chip.new(8))
  _ = start.write(0, filled(72))
  for rig in start.after_each_cut(:inspect(0), cut_sets()) {
    expect_one_of(start, rig, 0, [filled(72), none])
  }

  expect start.inspect(0) == :in_use(0, Wear { stuck_cells: 0, pointers_spent: 0, tolerance: 8 })
  expect start.records()[0] == filled(72)
}

test "so it leaves a log's reading or nothing" {
  var start = Rig.with_log(), reading = [u8(0); 16]
  reading.store_le32(0, 18_281)
  _ = start.append_reading(reading)

  var rigs = start.after_each_cut(:inspect(1), cut_sets())
  for edit rig in rigs {
    list = rig.list_after(0)
    expect list == [] or list == [Numbered { number: 1, reading }]
    expect rig.append_reading(reading).number == list.size + 1
  }
}

test "a cut format doesn't retire the spare that a slot needs" {
  var start = Rig.new(Chip.new(7))
  start.chip.stick(6, 0, true)
  _ = start.write(0, filled(1))
  freeze(edit start.chip, 0)
  expect start.write(0, filled(2)).row == 6

  var rigs = start.after_each_cut(:format, cut_sets())
  for edit rig in rigs {
    rig.format()
    expect rig.records()[0] == filled(0) and rig.write(0, filled(3)).row == 6
  }
}

test "nor does a cut inspection of a spare" {
  var chip = Chip.new(7)
  chip.stick(6, 0, true)

  var rigs = Rig.new(chip).after_each_cut(:inspect(6), cut_sets())
  for edit rig in rigs {
    expect rig.spares_left() == 1
    expect rig.inspect(6) == :spare(Wear { stuck_cells: 1, pointers_spent: 0, tolerance: 7 })
  }
}
