// Fails cells under any of a log's readings and tombstones, even the newest, and cuts each row
// write of every append.

import random { Rng }
import stuckbits/log { Appended }
import ../../codec
import ../../coding/readings { Place }
import ../../helpers { fail_cell, freeze, random_bits }
import ../../simulated { Chip }
import ../rig { Rig }

// The log has all of the store's slots.
type Life { rig: Rig, last: Appended? = none }

fn Life.open(take rig: Rig) -> Life {
  rig.open_log(0, rig.store.slot_count())
  Life { rig }
}

// The number on the reading or tombstone in each slot, or 0 if none reads back.
fn numbers(rig: Rig) -> List<Int> {
  records = rig.records()
  List.filled_by(records.size, slot => {
    record = records[slot] else return 0
    match readings.contents_of(record, Place { first: 0, last: records.size - 1, slot }) {
      some(:reading(found)) => found.number
      some(:tombstone(found)) => found.number
      none => 0
    }
  })
}

fn Life.append(edit self) -> Appended? {
  some(@rig.append_reading([7; 16])) catch :no_room { none }
}

fn Life.check_cuts(self, edit rng: Rng) {
  highest = numbers(@rig).max() else 0
  for write in @rig.row_writes(:append([7; 16])) {
    var life = copy self
    expect life.rig.cut(:append([7; 16]), write.after_writes, random_bits(edit rng))
    life.rig.restart()
    expect numbers(life.rig).any(number => number >= highest)
    if life.append() is some(next) { expect next.number > highest }
  }
}

fn Life.check_append(edit self) {
  var reopened = Life.open(@rig)
  was_damaged = @last is some(last) and numbers(@rig)[last.slot] != last.number
  appended = @append() else return
  if @last is some(last) { expect appended.number == last.number + 1 }
  if was_damaged { expect appended.slot == reopened.append()?.slot }
  @last = appended
}

test "no append, even a cut one, loses the highest number that read back when it began" {
  var rng = random.new(each(0..150))
  slot_count = rng.between(2, 4)
  row_count = slot_count + rng.below(3)
  var life = Life.open(Rig.new(Chip.new(u32(row_count)), slot_count))

  for _ in 0..40 {
    (row, cell) = (u32(rng.below(row_count)), rng.below(256))
    match rng.below(20) {
      0..=4 => if codec.decode(life.rig.chip.peek(row)) is not none {
        fail_cell(edit life.rig.chip, row, cell)
      }
      5 => freeze(edit life.rig.chip, row)
      6..=8 => _ = life.rig.attempt(:discard((life.last?.number else 0) + rng.between(-2, 1)))
      9 => {
        life.rig.restart()
        life.last = none
      }
      else => {
        life.check_cuts(edit rng)
        life.check_append()
      }
    }
  }
}
