// Shows limits that README.md lists, so that it's noticed if one of them changes.

import ../bits
import ../helpers { fail_cell, filled, first_cells, freeze, stick }
import ../simulated { Chip }
import ./rig { Rig }

test "a format that fails may leave an old record readable" {
  var rig = Rig.new(Chip.new(6))
  for slot in 0..2 { _ = rig.write(slot, filled(u8(slot + 1))) }
  freeze(edit rig.chip, 0)
  expect rig.format() fails :record_lost

  rig.restart()
  expect rig.read(0) == filled(1) and rig.read(1) == filled(0)
}

test "too few slots can bring back a frozen record from before a format that changed the count" {
  var rig = Rig.new(Chip.new(8), 4)
  freeze(edit rig.chip, 1)
  expect rig.write(1, filled(11)).row == 4
  freeze(edit rig.chip, 4)

  rig = Rig.new(rig.chip, 6)
  expect rig.read(1) == filled(0)
  rig.open_with(4)
  expect rig.read(1) == filled(11)
  rig.open_with(6)
  expect rig.read(1) == filled(0)
}

test "a dead 32-bit word can give a wrong record" {
  var rig = Rig.new(Chip.new(8)), wrong = filled(72)
  _ = rig.write(0, filled(72))
  stick(edit rig.chip, 0, first_cells(32), bits.zeros)
  wrong.store_le32(0, 0)
  expect rig.read(0) == wrong
}

test "a record that's left in a log's slot can pass for a reading, until it's cleared" {
  var rig = Rig.new(Chip.new(8)), record = filled(72)
  record.store_le32(0, 31_014)
  _ = rig.write(1, record)
  rig.open_log(1, 4)
  expect rig.list_after(0) is [found] and found.number == 206_358_522

  _ = rig.write(1, filled(0))
  rig.open_log(1, 4)
  expect rig.list() == [] and rig.append(1) == (1, 1)
}

test "a failing cell can retire a good row whose record resembles the retired mark" {
  var rig = Rig.new(Chip.new(8)), record = filled(0)
  record.store_le64(0, 0x243f_6a88_85a3_08d3)
  record.store_le64(8, 0x1319_8a2e_0370_7344)
  _ = rig.write(0, record)
  fail_cell(edit rig.chip, 0)

  expect rig.write(0, filled(1)).row == 6 and rig.read(0) == filled(1)
  expect rig.inspect(0) == :retired
}
