// Fills the largest store, on chips with more and more stuck cells in every row, and times it. It
// panics if a record doesn't read back after the store is opened again.
//
//     stet build bench/store.stet -o tmp/store && tmp/store

import random { Rng }
import stuckbits { Record, SlotCount, Store }
import stuckbits/cells { Cells }
import stuckbits/codec
import stuckbits/simulated { Chip }

fn random_record(edit rng: Rng) -> Record {
  var record = [u8(0); stuckbits.record_size]
  record.copy_from(rng.bytes(stuckbits.record_size))
  record
}

fn worn_chip(row_count: u32, stuck_per_row: Int, edit rng: Rng) -> Chip {
  var chip = Chip.new(row_count)
  for row in u32(0)..row_count {
    while chip.stuck_cells(row).count() < stuck_per_row {
      chip.stick(row, rng.below(256), rng.chance(0.5))
    }
  }

  chip
}

fn nanoseconds_each(start: MonotonicTime, count: Int) -> Int {
  (Clock.monotonic() - start).micros() * 1000 / count
}

pub fn measure(slot_count: SlotCount, spares: Int, stuck_per_row: Int) {
  row_count = u32(slot_count + spares)
  var rng = random.new(stuck_per_row)
  records = List.filled_by(slot_count, _ => random_record(edit rng))
  with Cells = worn_chip(row_count, stuck_per_row, edit rng) {
    var store = Store.format(slot_count), pointers = 0
    var start = Clock.monotonic()
    for slot, record in records { pointers += store.write(slot, record).pointers_spent }
    write_time = nanoseconds_each(start, slot_count)

    store = Store.open(slot_count)
    start = Clock.monotonic()
    for slot, record in records {
      if store.read(slot) != record { panic("slot {slot} didn't read back") }
    }

    read_time = nanoseconds_each(start, slot_count)
    var retired = 0
    start = Clock.monotonic()
    for row in u32(0)..row_count { retired += Int(store.inspect(row) == :retired) }
    inspect_time = nanoseconds_each(start, row_count)
    numbers = [
      slot_count,
      spares,
      stuck_per_row,
      read_time,
      write_time,
      inspect_time,
      pointers,
      retired,
    ]
    print_line(numbers.map(number => number.with_commas()))
  }
}

fn print_line(columns: [Text]) {
  Console.print(columns.map(column => column.pad_start(12)).join(""))
}

pub fn print_heading() {
  print_line([
    "slots", "spares", "stuck cells", "read ns", "write ns", "inspect ns", "pointers", "retired",
  ])
}

pub fn measure_all() {
  print_heading()
  for stuck_per_row in [0, 5, 10, 15, 20, 25] { measure(codec.max_slots, 64, stuck_per_row) }

  // Most of these rows need a spare, and every write reads each spare, so there are fewer slots.
  // slow/largest.stet has them all.
  measure(4096, 4096, 30)
  measure(256, 65_536, 30)
}

fn main() { measure_all() }
