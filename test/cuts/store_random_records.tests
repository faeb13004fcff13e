// Cuts every row write of a store's calls as its rows wear out. Drawn cells seldom leave a row that
// passes its checks, so this works out the cells that would, and cuts with those too.

import random { Rng }
import stuckbits { Record }
import ../../bits
import ../../cells { Cells }
import ../../helpers {
  count_record, fail_cell, first_cells, freeze, freeze_some, random_bits, random_record,
}
import ../../plain
import ../../simulated { Chip }
import ../rig { Call, Rig }

const slot_count = 3
const row_count = 6

// What a restart finds after each cut that's worth trying.
fn after_worst_cuts(start: Rig, call: Call, edit rng: Rng) -> List<Rig> {
  var chip = copy start.chip, rigs = List<Rig>()
  for write in start.row_writes(call) {
    (row, held) = (write.row, chip.peek(write.row))
    sent = held.xor(write.changed)
    for cells in plain.cuts_that_pass(held, write.changed) + [bits.ones, random_bits(edit rng)] {
      var rig = Rig { chip, store: start.store }
      rig.chip.cut_power(after_writes: 0, cells)
      with Cells = edit rig.chip { Cells.write(row, sent) }
      rig.restart()
      rigs.push(rig)
    }

    with Cells = edit chip { Cells.write(row, sent) }
  }

  rigs
}

type Life {
  rig: Rig,
  rng: Rng,

  // Every record that each slot has been given.
  given: List<List<Record>> = List.filled(slot_count, [[0; 22]]),
}

// A slot's records in the rows that are too frozen to erase, or else in the others.
fn copies(chip: Chip, slot: Int, are_frozen: Bool) -> List<Record> {
  var found = List<Record>()
  for row in u32(0)..row_count {
    entry = plain.decode(chip.peek(row)) else continue
    is_frozen = chip.stuck_cells(row).count() >= 253
    if entry.slot == slot and is_frozen == are_frozen { found.push(entry.record) }
  }

  found
}

// The call may damage these slots, and has to leave the others as they were. The life goes on from
// one of its cuts, or from none.
fn Life.cut(edit self, call: Call, slots: [Int]) {
  var uncut = copy @rig
  uncut.restart()
  before = uncut.records()

  rigs = after_worst_cuts(@rig, call, edit @rng)
  for rig in rigs {
    for slot, record in rig.records() {
      if not slots.has(slot) {
        expect record == before[slot]
      } else if record is some(found) {
        is_new = call == :write(slot, found) or (call == :format and found == [u8(0); 22])
        is_old_copy =
          @given[slot].has(found) and copies(rig.chip, slot, are_frozen: true).has(found)
        expect found == before[slot] or is_new or is_old_copy
      }

      // Any other copy would come back when a later cut damaged this one.
      expect copies(rig.chip, slot, are_frozen: false).all(kept => kept == record)
    }
  }

  if @rng.chance(0.5) and @rng.choice(rigs) is some(rig) {
    @rig = rig
  } else {
    _ = @rig.attempt(call)
    @rig.restart()
  }
}

fn Life.inspect(edit self) {
  row = u32(@rng.below(row_count))
  @cut(
    :inspect(row),
    if plain.decode(@rig.chip.peek(row)) is some(held) { [held.slot] } else { [] },
  )
}

fn Life.write(edit self) {
  record: Record = match @rng.below(3) {
    0 => [u8(@rng.below(256)); 22]
    1 => count_record(u32(@rng.below(1000)))
    else => random_record(edit @rng)
  }

  slot = @rng.below(slot_count)
  @given[slot].push(record)
  @cut(:write(slot, record), [slot])
}

fn Life.wear(edit self) {
  (row, cell) = (u32(@rng.below(row_count)), @rng.below(256))
  match @rng.below(8) {
    0..=3 => freeze_some(edit @rig.chip, row, 12, edit @rng)
    4 => freeze(edit @rig.chip, row, first_cells(cell))
    5 => freeze(edit @rig.chip, row, first_cells(229))  // Only the pointers work.
    6 => freeze(edit @rig.chip, row, bits.only(cell).inverted())
    else => fail_cell(edit @rig.chip, row, cell)
  }

  @cut(:open, [])
}

fn live(take chip: Chip, seed: Int) {
  var life = Life { rig: Rig.new(chip, slot_count), rng: random.new(seed) }
  for _ in 0..30 {
    match life.rng.below(20) {
      0..=6 => life.wear()
      7..=9 => life.inspect()
      10 => life.cut(:format, [0, 1, 2])
      else => life.write()
    }
  }
}

test "any cut leaves a slot its old record, its new one or damage, and the others theirs" {
  set_time_limit(120s)
  live(Chip.new(row_count), seed: each(0..100))
}

test "so does one as cells wear out in the middle of a call" {
  set_time_limit(120s)
  seed = each(0..15)
  live(Chip.wearing(row_count, 2, 60, seed), seed)
}

test "the search finds a cut that mixes two records" {
  var rig = Rig.new(Chip.new(1), 1)
  (ones, twos) = ([u8(1); 22], [u8(2); 22])
  _ = rig.write(0, ones)
  held = rig.chip.peek(0)
  _ = rig.write(0, twos)
  changing = rig.chip.peek(0).xor(held)

  found = plain.cuts_that_pass(held, changing).map(cells => plain.decode(held.xor(cells))?.record)
  expect not found.has(none) and found.any(record => record != ones and record != twos)
}
