// Fills the largest store, on chips with more and more stuck cells in every row, and times it. It
// panics if a record doesn't read back after the store is opened again.

import random { Rng }
import stuckbits { Record, Store }
import stuckbits/cells { Cells }
import stuckbits/codec
import stuckbits/simulated { Chip }

const slot_count = codec.max_slots
const row_count = 2 * slot_count

fn random_record(edit rng: Rng) -> Record {
  var record = [u8(0); stuckbits.record_size]
  record.copy_from(rng.bytes(stuckbits.record_size))
  record
}

fn worn_chip(stuck_per_row: Int, edit rng: Rng) -> Chip {
  var chip = Chip.new(row_count)
  for row in u32(0)..row_count {
    while chip.stuck_cells(row).count() < stuck_per_row {
      chip.stick(row, rng.below(256), rng.chance(0.5))
    }
  }

  chip
}

fn nanoseconds_each(start: MonotonicTime, count: Int) -> Int {
  (Clock.monotonic() - start).micros() * 1000 / count
}

fn measure(stuck_per_row: Int) -> List<Int> {
  var rng = random.new(stuck_per_row)
  records = List.filled_by(slot_count, _ => random_record(edit rng))
  with Cells = worn_chip(stuck_per_row, edit rng) {
    var store = Store.format(slot_count), pointers = 0
    var start = Clock.monotonic()
    for slot, record in records { pointers += store.write(slot, record).pointers_spent }
    write_time = nanoseconds_each(start, slot_count)

    store = Store.open(slot_count)
    start = Clock.monotonic()
    for slot, record in records {
      if store.read(slot) != record { panic("slot {slot} didn't read back") }
    }

    read_time = nanoseconds_each(start, slot_count)
    var retired = 0
    start = Clock.monotonic()
    for row in u32(0)..row_count { retired += Int(store.inspect(row) == :retired) }
    [stuck_per_row, read_time, write_time, nanoseconds_each(start, row_count), pointers, retired]
  }
}

fn print_line(columns: [Text]) {
  Console.print(columns.map(column => column.pad_start(12)).join(""))
}

fn main() {
  print_line(["stuck cells", "read ns", "write ns", "inspect ns", "pointers", "retired"])
  for stuck_per_row in [0, 5, 10, 15, 20, 25, 30] {
    print_line(measure(stuck_per_row).map(number => number.with_commas()))
  }
}
