// Times the shortest and the longest log. It panics if a list is wrong.
//
//     stet build bench/log.stet -o tmp/log && tmp/log

import stuckbits { SlotCount, Store }
import stuckbits/cells { Cells }
import stuckbits/codec
import stuckbits/log { Numbered, Reading, ReadingLog }
import stuckbits/simulated { Chip }

const appends = 200_000

pub fn step_count(steps: Int) -> Reading {
  var reading = [u8(0); log.reading_size]
  reading.store_le64(0, u64(steps))
  reading
}

fn measure(count: SlotCount) {
  with Cells = Chip.new(u32(count + 2)) {
    var store = Store.format(count)
    var readings = ReadingLog.open(store, 0, count)
    start = Clock.monotonic()
    for number in 1..=appends { _ = readings.append(edit store, step_count(number)) }
    appended = Clock.monotonic()
    readings = ReadingLog.open(store, 0, count)
    opened = Clock.monotonic()
    list = readings.list_after(store, 0)
    listed = Clock.monotonic()

    numbers = List.filled_by(count, at => appends - count + 1 + at)
    if list != numbers.map(number => Numbered { number, reading: step_count(number) }) {
      panic("the list isn't the last {count} readings")
    }

    if readings.latest(store) != list.last() { panic("the latest isn't the last") }
    each_ns = (appended - start).micros() * 1000 / appends
    Console.print(
      "{count} slots: append {each_ns} ns, open {opened - appended}, list {listed - opened}"
    )

    before = Clock.monotonic()
    if readings.discard_up_to(edit store, appends) != count { panic("the discard miscounted") }
    Console.print("{count} slots: discard {Clock.monotonic() - before}")

    store = Store.open(count)
    readings = ReadingLog.open(store, 0, count)
    if readings.latest(store) is not none { panic("a discarded reading is still there") }
    next = readings.append(edit store, step_count(0))
    if next.number != appends + 1 or next.slot != appends % count {
      panic("the log lost its place")
    }
  }
}

pub fn measure_all() {
  for count in [2, codec.max_slots] { measure(count) }
}

fn main() { measure_all() }
