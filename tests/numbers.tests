// Fails cells under any of a log's readings and tombstones, even the newest, and cuts each row
// write of every append.

import random { Rng }
import stuckbits/log { Appended, ReadingLog }
import ../cells { Cells }
import ../codec
import ../coding/readings { Place }
import ../helpers { Recorder, fail_cell, freeze, random_bits }
import ../simulated { Chip }
import ./rig { Rig }

// The log has all of the store's slots.
type Life { rig: Rig, log: ReadingLog, last: Appended? = none }

fn Life.open(take rig: Rig) -> Life {
  log = with Cells = copy rig.chip { ReadingLog.open(rig.store, 0, rig.store.slot_count()) }
  Life { rig, log }
}

// The number on the reading or tombstone in each slot, or 0 if none reads back.
fn numbers(rig: Rig) -> List<Int> {
  records = rig.records()
  List.filled_by(records.size, slot => {
    record = records[slot] else return 0
    match readings.contents_of(record, Place { first: 0, last: records.size - 1, slot }) {
      some(:reading(found)) => found.number
      some(:tombstone(found)) => found.number
      none => 0
    }
  })
}

fn Life.append(edit self) -> Appended? {
  with Cells = edit @rig.chip {
    some(@log.append(edit @rig.store, [7; 16])) catch :no_room { none }
  }
}

fn Life.cut_appends(self, edit rng: Rng) {
  var whole = copy self, recorder = Recorder { chip: @rig.chip }
  with Cells = edit recorder {
    _ = whole.log.append(edit whole.rig.store, [7; 16]) catch :no_room {}
  }

  highest = numbers(@rig).max() else 0
  for write in recorder.writes {
    var life = copy self
    life.rig.chip.cut_power(write.after_writes, random_bits(edit rng))
    _ = life.append()
    life.rig.restart()
    expect numbers(life.rig).any(number => number >= highest)

    life = Life.open(life.rig)
    if life.append() is some(next) { expect next.number > highest }
  }
}

fn Life.check_append(edit self) {
  var reopened = Life.open(@rig)
  was_damaged = @last is some(last) and numbers(@rig)[last.slot] != last.number
  appended = @append() else return
  if @last is some(last) { expect appended.number == last.number + 1 }
  if was_damaged { expect appended.slot == reopened.append()?.slot }
  @last = appended
}

test "no append, even a cut one, loses the highest number that read back when it began" {
  var rng = random.new(each(0..150))
  slot_count = rng.between(2, 4)
  row_count = slot_count + rng.below(3)
  var life = Life.open(Rig.new(Chip.new(u32(row_count)), slot_count))

  for _ in 0..40 {
    (row, cell) = (u32(rng.below(row_count)), rng.below(256))
    match rng.below(20) {
      0..=4 => if codec.decode(life.rig.chip.peek(row)) is not none {
        fail_cell(edit life.rig.chip, row, cell)
      }
      5 => freeze(edit life.rig.chip, row)
      6..=8 => with Cells = edit life.rig.chip {
        number = (life.last?.number else 0) + rng.between(-2, 1)
        _ = life.log.discard_up_to(edit life.rig.store, number) catch :no_room {}
      }
      9 => {
        life.rig.restart()
        life = Life.open(life.rig)
      }
      else => {
        life.cut_appends(edit rng)
        life.check_append()
      }
    }
  }
}
