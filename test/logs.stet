// Times the shortest and the longest log, and counts the cut writes that pass for readings. It
// panics if a list is wrong, or if any cut passes.

import random { Rng }
import stuckbits { SlotCount, Store }
import stuckbits/bits { Bits }
import stuckbits/cells { Cells }
import stuckbits/codec
import stuckbits/log { Numbered, Reading, ReadingLog }
import stuckbits/simulated { Chip }

const appends = 200_000

fn step_count(steps: Int) -> Reading {
  var reading = [u8(0); log.reading_size]
  reading.store_le64(0, u64(steps))
  reading
}

fn measure(count: SlotCount) {
  with Cells = Chip.new(u32(count + 2)) {
    var store = Store.format(count)
    var readings = ReadingLog.open(store, 0, count)
    start = Clock.monotonic()
    for number in 1..=appends { _ = readings.append(edit store, step_count(number)) }
    appended = Clock.monotonic()
    readings = ReadingLog.open(store, 0, count)
    opened = Clock.monotonic()
    list = readings.list_after(store, 0)
    listed = Clock.monotonic()

    numbers = List.filled_by(count, at => appends - count + 1 + at)
    if list != numbers.map(number => Numbered { number, reading: step_count(number) }) {
      panic("the list isn't the last {count} readings")
    }

    if readings.latest(store) != list.last() { panic("the latest isn't the last") }
    each_ns = (appended - start).micros() * 1000 / appends
    Console.print(
      "{count} slots: append {each_ns} ns, open {opened - appended}, list {listed - opened}"
    )

    before = Clock.monotonic()
    if readings.discard_up_to(edit store, appends) != count { panic("the discard miscounted") }
    Console.print("{count} slots: discard {Clock.monotonic() - before}")

    store = Store.open(count)
    readings = ReadingLog.open(store, 0, count)
    if readings.latest(store) is not none { panic("a discarded reading is still there") }
    next = readings.append(edit store, step_count(0))
    if next.number != appends + 1 or next.slot != appends % count {
      panic("the log lost its place")
    }
  }
}

// The four that cancel out in the codec's checks are as bad as a set of cells can be.
type Cut = any_half | first_cells | any_four | four_that_cancel

fn Cut.draw(self, edit rng: Rng) -> Bits {
  var cells = bits.zeros
  match self {
    :any_half => for edit word in cells.words { word = rng.next() }
    :first_cells => for cell in 0..rng.below(256) { cells.flip(cell) }
    :any_four => for _ in 0..4 { cells.flip(rng.below(256)) }
    :four_that_cancel => for cell in [0, 4, 16, 20] { cells.flip(cell) }
  }

  cells
}

pub type Call = append | discard

// The readings are all but the same, as when a ring is lying still.
fn count_false_readings(call: Call, cut: Cut, cuts: Int) -> Int {
  var rng = random.new(Int(cut)), chip = Chip.new(2), passed = 0
  var store = with Cells = edit chip { Store.format(2) }
  var readings = with Cells = edit chip { ReadingLog.open(store, 0, 2) }
  for number in 1..=cuts {
    var torn = copy chip, running = copy store, interrupted = copy readings

    // A record takes up to nine row writes, and a discard writes two.
    torn.cut_power(
      after_writes: rng.below(if call == :append { 9 } else { 18 }),
      cut.draw(edit rng),
    )
    with Cells = edit torn {
      match call {
        :append => _ = interrupted.append(edit running, step_count(number / 7)) catch :no_room {}
        :discard => _ = interrupted.discard_up_to(edit running, number) catch :no_room {}
      }

      restarted = Store.open(2)
      for found in ReadingLog.open(restarted, 0, 2).list_after(restarted, 0) {
        is_real =
          number - 2 <= found.number <= number and found.reading == step_count(found.number / 7)
        passed += Int(not is_real)
      }
    }

    _ = with Cells = edit chip { readings.append(edit store, step_count(number / 7)) }
  }

  Console.print("{call}, {cut}: {passed} false readings in {cuts.with_commas()} cuts")
  passed
}

pub fn check_odds(call: Call, cuts_of_each_kind: Int) {
  var passed = 0
  for cut in Cut.all { passed += count_false_readings(call, cut, cuts_of_each_kind) }
  if passed > 0 { panic("a cut passed for a reading") }
}

fn main() {
  for count in [2, codec.max_slots] { measure(count) }

  // slow/odds.stet makes more cuts.
  check_odds(:append, cuts_of_each_kind: 50_000)
  check_odds(:discard, cuts_of_each_kind: 5_000)
}
