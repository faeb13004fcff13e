// Inspects and writes rows whose cells are wearing out, until no spare is left and beyond.

import random { Rng }
import stuckbits { Problem, Record }
import ../helpers { filled, random_record, truly_stuck }
import ../plain
import ../simulated { Chip }
import ./rig { Rig }

const slot_count = 3

type Life {
  rig: Rig,
  rng: Rng,

  // What each slot must read as. It's none if its record was reported lost.
  records: List<Record?> = List<Record?>.filled(slot_count, filled(0)),
}

fn Life.note_refusal(edit self, slot: Int, problem: Problem) {
  expect problem is :no_room | :record_lost
  if problem == :record_lost { @records[slot] = none }
}

// This and `inspect` return whether the call was refused.
fn Life.write(edit self) -> Bool {
  slot = @rng.below(slot_count)
  record = random_record(edit @rng)
  _ = @rig.write(slot, record) catch problem {
    @note_refusal(slot, problem)
    return true
  }

  @records[slot] = record
  false
}

fn Life.inspect(edit self, row: u32) -> Bool {
  held = @rig.chip.peek(row)
  _ = @rig.inspect(row) catch problem {
    entry = plain.decode(held) else panic("only a row with a record has one to refuse")
    @note_refusal(entry.slot, problem)
    expect @rig.spares_left() == 0
    return true
  }

  false
}

fn Life.check(edit self, restart_chance: F64) {
  if @rng.chance(restart_chance) { @rig.restart() }
  expect @rig.records() == @records
}

test "as cells wear out mid-write, a slot has its last record or was reported lost" (seed: Int) {
  var life = Life { rig: Rig.new(Chip.wearing(7, 2, 200, seed), slot_count), rng: random.new(seed) }
  var refusals = 0
  while refusals < 30 {
    if life.write() {
      expect life.rig.spares_left() == 0
      refusals += 1
    }

    life.check(restart_chance: 0.2)
  }
}

// Returns how many inspections were refused.
fn inspect_until_all_are_lost(seed: Int) -> Int {
  row_count: u32 = 5
  var rng = random.new(seed), refusals = 0
  chip = Chip.wearing(row_count, 2, u32(rng.between(60, 400)), seed)
  var life = Life { rig: Rig.new(chip, slot_count), rng }
  while life.records.any(record => record is not none) {
    if life.rng.chance(0.3) {
      _ = life.write()
    } else {
      row = u32(life.rng.below(row_count))
      refusals += Int(life.inspect(row))
    }

    life.check(restart_chance: 0.1)
  }

  refusals
}

test "as inspections wear cells out, a slot has its last record or was reported lost" (seed: Int) {
  _ = inspect_until_all_are_lost(seed)
}

// Some inspections are refused in this run.
expect inspect_until_all_are_lost(94489280529) > 0

// The cells that wear out as an inspection ends count as the first of the further failures.
test "an inspection counts every cell that was stuck, and none that works" (seed: Int) {
  var rig = Rig.new(Chip.wearing(2, 2, 200, seed), 1)
  row = each(u32(0), 1)
  loop {
    before = truly_stuck(rig.chip, row)
    :in_use(_, wear) | :spare(wear) = rig.inspect(row) else break
    expect before.cells.count() <= wear.stuck_cells <= rig.chip.stuck_cells(row).count()

    reported = wear.tolerance else break
    unseen = rig.chip.stuck_cells(row).count() - wear.stuck_cells
    expect plain.tolerance(before) is some(earlier) and reported <= earlier
    if unseen <= reported {
      expect plain.tolerance(truly_stuck(rig.chip, row)) is some(left) and left >= reported - unseen
    }
  }
}
