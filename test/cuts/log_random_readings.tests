// Cuts the power again and again as a log's rows wear out, and checks what each restart finds.

import random { Rng }
import stuckbits { Record }
import stuckbits/log { Numbered, Reading }
import ../../bits
import ../../codec
import ../../coding/readings { Place, Tombstone }
import ../../helpers { fail_cell, freeze, freeze_some, random_bits, random_reading, random_record }
import ../../simulated { Chip }
import ../rig { Call, Rig }

// The log has slots 1 to 3, and the other two have plain records.
const slot_count = 5
const row_count = 9

type Life {
  rig: Rig,
  rng: Rng,

  // Every reading that was acknowledged, in order, and the slot of the last.
  history: List<Numbered> = [],
  newest_slot: Int? = none,

  // Whether a discard has taken the last, and the numbers that successful discards have removed.
  is_newest_gone: Bool = false,
  removed: Set<Int> = Set(),
}

fn Life.new(take chip: Chip, seed: Int) -> Life {
  var rig = Rig.new(chip, slot_count)
  rig.open_log(1, 3)
  Life { rig, rng: random.new(seed) }
}

// The slots that an append may try, in order.
fn Life.turns(self) -> List<Int> {
  match @newest_slot {
    none => [1, 2, 3]
    some(1) => [2, 3]
    some(2) => [3, 1]
    else => [1, 2]
  }
}

// If a discard left nothing in the newest reading's slot, the log may carry on from any tombstone.
fn Life.knows_the_order(self) -> Bool { @history.is_empty() or @newest_slot is not none }

fn Life.expect_kept(self, before: [Record?], tried: [Int]) {
  for slot, record in @rig.records() {
    expect record == before[slot] or before[slot] is none or tried.has(slot)
  }
}

fn Life.expect_history(self) {
  list = @rig.list_after(0)
  expect @rig.latest() == list.last()
  expect list.last() == @history.last() or @is_newest_gone
  for at, found in list {
    expect found == @history[found.number - 1] and (at == 0 or list[at - 1].number < found.number)
  }

  // Nor may an unacknowledged reading lie in a row that's out of sight for now.
  for row in u32(0)..row_count {
    entry = codec.decode(@rig.chip.peek(row)) else continue
    if entry.slot is not 1..=3 { continue }

    found =
      readings.unpack(entry.record, Place { first: 1, last: 3, slot: entry.slot }) else continue
    expect @history.get(found.number - 1) == found

    // A discarded reading only outlasts its discard in a row that has hardly a cell working.
    expect not @removed.has(found.number) or @rig.chip.stuck_cells(row).count() >= 253
  }
}

fn Life.draw_reading(edit self) -> Reading {
  if @rng.chance(0.5) { [0; 16] } else { random_reading(edit @rng) }
}

// Arranges to cut one of the row writes with which a call would change something.
fn Life.draw_cut(edit self, call: Call) {
  write = @rng.choice(@rig.row_writes(call)) else return
  cell = bits.only(@rng.below(256))
  cells = match @rng.below(6) {
    0 => bits.zeros
    1 => bits.ones
    2 => cell
    3 => cell.inverted()
    else => random_bits(edit @rng)
  }

  @rig.chip.cut_power(write.after_writes, cells)
}

// Returns the slots that it tried.
fn Life.append(edit self, reading: Reading) -> List<Int> {
  (before, turns) = (@rig.records(), @turns())
  var tried = copy turns
  {
    appended = @rig.append_reading(reading)
    expect appended.number == @history.size + 1
    turn = turns.find(appended.slot) else panic("that slot has the newest reading")
    if @knows_the_order() { tried.truncate(turn + 1) }
    @history.push(Numbered { number: appended.number, reading })
    @newest_slot = appended.slot
    @is_newest_gone = false
  } catch :no_room {}

  @expect_kept(before, tried)
  tried
}

// Opens the store and the log until that isn't cut.
fn Life.restart(edit self) {
  loop {
    @rig.chip.restore_power()
    if @rng.chance(0.5) { @draw_cut(:open) }
    _ = @rig.attempt(:open)
    if @rig.chip.has_power() { break }
  }

  @rig.chip.restore_power()
}

fn Life.cut_append(edit self, reading: Reading) {
  // With power, the append would try the same slots, and perhaps more.
  var whole = copy self
  (before, tried) = (@rig.records(), whole.append(reading))

  @draw_cut(:append(reading))
  _ = @rig.attempt(:append(reading))
  @restart()
  @expect_kept(before, tried)

  interrupted = Numbered { number: @history.size + 1, reading }
  if @rig.latest() == interrupted {
    @history.push(interrupted)
    @newest_slot = whole.newest_slot
    @is_newest_gone = false
  }
}

fn Life.discard(edit self, number: Int, is_cut: Bool) {
  (before, above) = (@rig.records(), @rig.list_after(number))
  doomed = @rig.list_after(0).filter(found => found.number <= number)

  if is_cut { @draw_cut(:discard(number)) }
  count = some(@rig.discard(number)) catch :no_room { none }
  if is_cut {
    @restart()
  } else {
    expect count == if @rig.list_after(0) == above { some(doomed.size) } else { none }
    if count is not none { @removed.extend(doomed.map(found => Int(found.number))) }
  }

  @expect_kept(before, tried: [1, 2, 3])
  expect above.all(found => @rig.list_after(0).has(found))

  if @newest_slot is some(slot) and @rig.records()[slot] != before[slot] {
    expect number >= @history.size and not @is_newest_gone
    @is_newest_gone = true
    if not @has_last_tombstone(slot, replaced_newest: true) { @newest_slot = none }
  }
}

// The row that a slot was last moved to.
fn Life.row_of(self, slot: Int) -> u32 {
  for row in reverse u32(slot_count)..row_count {
    if codec.decode(@rig.chip.peek(row))?.slot == slot { return row }
  }

  u32(slot)
}

// README.md allows a number to be used again if a cell fails under the newest reading or tombstone.
fn Life.may_be_newest(self, slot: Int) -> Bool {
  if @knows_the_order() { slot == @newest_slot } else { @has_last_tombstone(slot, false) }
}

fn Life.has_last_tombstone(self, slot: Int, replaced_newest: Bool) -> Bool {
  tombstone = Tombstone { number: @history.size, replaced_newest }
  @rig.records()[slot] == readings.pack_tombstone(tombstone, Place { first: 1, last: 3, slot })
}

fn Life.wear(edit self) {
  slot = @rng.below(slot_count)
  row = @row_of(slot)
  match @rng.below(4) {
    0 => freeze_some(edit @rig.chip, row, 13, edit @rng)
    1 => freeze(edit @rig.chip, row)
    2 => {
      // With so few cells left, a row is never far from the entry that it had.
      var working = bits.zeros
      for _ in 0..@rng.between(1, 3) { working = working.union(bits.only(@rng.below(256))) }
      freeze(edit @rig.chip, row, working.inverted())
    }
    else => {
      // One failed cell is enough to damage a row, and to bring out whatever it outranked.
      cell = @rng.below(256)
      if not @may_be_newest(slot) and codec.decode(@rig.chip.peek(row)) is not none {
        fail_cell(edit @rig.chip, row, cell)
      }
    }
  }
}

fn Life.step(edit self, freezes: Bool) {
  match @rng.below(20) {
    0..=4 => _ = @append(@draw_reading())
    5..=14 => @cut_append(@draw_reading())
    15..=16 => {
      before = @rig.records()
      @restart()
      @expect_kept(before, tried: [])
    }
    17 => {
      (slot, record) = (4 * @rng.below(2), random_record(edit @rng))
      _ = @rig.attempt(:write(slot, record))
    }
    else => if freezes { @wear() }
  }

  @expect_history()
}

fn Life.step_or_discard(edit self, freezes: Bool) {
  if @rng.chance(0.7) { return @step(freezes) }

  @discard(@history.size + @rng.between(-2, 1), is_cut: @rng.chance(0.5))
  @expect_history()
}

test "as rows freeze, cut after cut loses no reading or record that it shouldn't" {
  set_time_limit(120s)
  var life = Life.new(Chip.new(row_count), seed: each(0..1000))
  for _ in 0..80 { life.step(freezes: true) }
}

test "nor does it as cells wear out in the middle of writes" {
  set_time_limit(120s)
  seed = each(0..100)
  var life = Life.new(Chip.wearing(row_count, 2, 100, seed), seed)
  for _ in 0..200 { life.step(freezes: false) }
}

test "as rows freeze, discards remove just their readings, and never free a number" {
  set_time_limit(120s)
  var life = Life.new(Chip.new(row_count), seed: each(0..1000))
  for _ in 0..150 { life.step_or_discard(freezes: true) }
}

test "so they do as cells wear out in the middle of writes" {
  set_time_limit(120s)
  seed = each(0..100)
  var life = Life.new(Chip.wearing(row_count, 2, 100, seed), seed)
  for _ in 0..200 { life.step_or_discard(freezes: false) }
}
