// Cuts a log's calls in cases that are set up by hand. A new case of a cut append or discard goes
// here.

import random
import stuckbits/log { Numbered }
import ../../bits
import ../../helpers { cut_sets, fail_cell, filled, freeze, random_bits }
import ../rig { Rig, numbered }

test "a cut write leaves the old reading, the new one or neither" {
  var rig = Rig.with_full_log()
  writes = rig.row_writes(:append([5; 16]))
  cell = each(0..256)
  at = writes.find_where(write => write.changed.has(cell)) else return

  cells = each(bits.zeros, bits.ones, bits.only(cell), bits.only(cell).inverted())
  made = writes[at].changed.intersection(cells)
  listed: List<Int> = if at == 0 and made.is_empty() {
    [1, 2, 3, 4]
  } else if at == writes.size - 1 and made == writes[at].changed {
    [2, 3, 4, 5]
  } else {
    [2, 3, 4]
  }

  expect rig.cut(:append([5; 16]), writes[at].after_writes, cells)
  rig.restart()
  expect rig.list() == listed
  expect rig.append(6) == if listed.has(5) { (6, 2) } else { (5, 1) }
}

test "an append's move to a spare can be cut at any write, and so can the restart" {
  var start = Rig.with_full_log(), rng = random.new(each(0..20))
  freeze(edit start.chip, 1)
  var cut_restarts = 0, outcomes = Set<List<Int>>()
  for write in start.row_writes(:append([5; 16])) {
    for cells in [bits.ones, random_bits(edit rng)] {
      var rig = copy start
      expect rig.cut(:append([5; 16]), write.after_writes, cells)
      rig.chip.restore_power()
      if rng.choice(rig.row_writes(:open)) is some(next) {
        cut_restarts += Int(rig.cut(:open, next.after_writes, random_bits(edit rng)))
      }

      rig.restart()
      outcomes.add(rig.list())
      expect rig.has_zeros_around_the_log()
    }
  }

  expect cut_restarts > 0 and outcomes == Set<List<Int>>.of([[1, 2, 3, 4], [2, 3, 4, 5]])
}

// Slot 1 is in row 7, and is the next to be tried. Row 6 has come free.
fn Rig.with_an_earlier_spare() -> Rig {
  var rig = Rig.with_full_log()
  for row in u32(0)..2 { freeze(edit rig.chip, row) }
  _ = rig.write(0, filled(72))
  for byte in u8(5)..=8 { _ = rig.append(byte) }
  fail_cell(edit rig.chip, 6)
  rig.restart()
  rig
}

test "a cut can't hide a reading behind a frozen row, to turn up once its number is taken" {
  var rig = Rig.with_an_earlier_spare()
  freeze(edit rig.chip, 7)
  expect rig.cut(:append([99; 16]), each(rig.row_writes(:append([99; 16]))).after_writes, bits.ones)
  rig.restart()
  if rig.latest()?.number == 9 { return }

  expect rig.append(9) == (9, 2)
  fail_cell(edit rig.chip, 7)
  rig.restart()
  expect rig.list() == [1, 7, 8, 9]
}

test "a cut restart can't bring back what a nearly frozen row held before it was retired" {
  var rig = Rig.with_an_earlier_spare()
  working = each(0..256)
  freeze(edit rig.chip, 7, bits.only(working).inverted())

  _ = rig.append(9)
  listed = rig.list()
  for after_writes in rig.row_writes(:open).map(write => write.after_writes) + [0] {
    var cut = copy rig
    _ = cut.cut(:open, after_writes, bits.ones)
    cut.restart()
    expect cut.latest() == numbered(9) and cut.list() == listed
  }
}

// The first byte whose reading would go to this slot.
fn Rig.byte_for(self, slot: Int) -> u8 {
  for byte in u8(100)..200 {
    var trial = copy self
    if trial.append(byte).1 == slot { return byte }
  }

  panic("no reading goes there")
}

test "a second cut can't finish a reading whose number has gone to another" {
  // Row 1 holds some readings and refuses others.
  var rig = Rig.with_full_log(6)
  for cell in 0..28 { rig.chip.freeze(1, cell * 7) }
  (taken, refused) = (rig.byte_for(1), rig.byte_for(2))

  // This leaves the refused reading in row 2, but for one cell.
  last = rig.row_writes(:append([refused; 16])).last() else panic("it goes to row 2")
  cell = bits.only(last.changed.first() else panic("some cell changes"))
  expect rig.cut(:append([refused; 16]), last.after_writes, cell.inverted())
  rig.restart()

  expect rig.append(taken) == (5, 1)
  byte = u8(each(0..8))
  writes = rig.row_writes(:append([byte; 16]))
  write = each(writes)
  expect rig.cut(:append([byte; 16]), write.after_writes, cell)
  rig.restart()

  var expected: List<Numbered> = [Numbered { number: 5, reading: [taken; 16] }]
  if write == writes.last() and write.changed == cell {
    expected.push(Numbered { number: 6, reading: [byte; 16] })
  }

  expect rig.list_after(4) == expected
}

fn Rig.expect_no_cut_to_lose_999(self) {
  var rigs = @after_each_cut(:append([7; 16]), cut_sets())
  for edit rig in rigs { expect rig.append(8).0 >= 1000 }
}

test "a failing cell and a cut append don't start a short log's numbers again" {
  var rig = Rig.with_log(count: 2)
  rig.append_up_to(1000)
  fail_cell(edit rig.chip, 2)
  rig.expect_no_cut_to_lose_999()
  expect rig.append(u8.wrap(1001)) == (1001, 2) and rig.list() == [999, 1001]
}

test "nor those of a log that's down to two working slots" {
  var rig = Rig.with_full_log(6)
  for row in [u32(1), 2] { freeze(edit rig.chip, row) }
  for number in 5..=1000 { _ = rig.append(u8.wrap(number)) }
  fail_cell(edit rig.chip, 4)
  rig.expect_no_cut_to_lose_999()
  expect rig.append(u8.wrap(1001)) == (1001, 4) and rig.list() == [1, 2, 999, 1001]
}

// README.md gives this limit.
test "they do start again if the cell fails after the cut" {
  var rig = Rig.with_log(count: 2)
  rig.append_up_to(1000)
  expect rig.cut(:append([u8.wrap(1001); 16]), after_writes: 0, bits.ones)
  fail_cell(edit rig.chip, 2)
  rig.restart()
  expect rig.list() == [] and rig.append(1) == (1, 1)
}

test "a discard can be cut at any write, and another finishes the job" {
  var start = Rig.with_full_log(), rng = random.new(each(0..100))
  for write in start.row_writes(:discard(3)) {
    var rig = copy start
    expect rig.cut(:discard(3), write.after_writes, random_bits(edit rng))
    rig.restart()
    listed = rig.list()
    expect listed == [1, 2, 3].filter(number => listed.has(number)) + [4]
    expect rig.discard(3) == listed.size - 1 and rig.list() == [4]
    expect rig.has_zeros_around_the_log()
  }
}

test "a cut in discarding the newest reading never frees its number, nor does a cut append next" {
  var start = Rig.with_log(), rng = random.new(0)
  count = each(1, 4, 6)
  start.append_up_to(count)
  if each(false, true) { _ = start.discard(count - 1) }
  freeze(edit start.chip, u32(each(0..5)))

  for write in start.row_writes(:discard(count)) {
    for cells in [bits.zeros, bits.ones, random_bits(edit rng)] {
      var rig = copy start
      expect rig.cut(:discard(count), write.after_writes, cells)
      rig.restart()

      var appending = copy rig
      expect appending.cut(:append([99; 16]), after_writes: 0, random_bits(edit rng))
      appending.restart()
      expect appending.append(99).0 == count + 1

      listed = rig.list()
      expect rig.discard(count) == listed.size
      rig.restart()
      expect rig.list() == [] and rig.append(99).0 == count + 1
      expect rig.has_zeros_around_the_log()
    }
  }
}

test "after a cut has left one tombstone, a cell that fails under it does, as under a reading" {
  var rig = Rig.with_full_log()
  _ = rig.discard(3)
  write = rig.row_writes(:discard(4)).first_where(made => made.row == 4) else panic("it goes last")
  expect rig.cut(:discard(4), write.after_writes, bits.ones)
  fail_cell(edit rig.chip, 3)
  rig.restart()
  expect rig.list() == [] and rig.append(4).0 == 4
}
