// A smart ring saves a reading every minute, until its memory has worn out.

import random { Rng }
import stuckbits { Health, Record, Store }
import stuckbits/cells { Cells }
import stuckbits/simulated { Chip }

const slot_count = 6
const row_count = 8

// The time, and then 18 bytes from the sensors.
fn reading(minute: Int, edit rng: Rng) -> Record {
  var record = [u8(0); stuckbits.record_size]
  record.store_le32(0, u32(minute))
  record[4..].copy_from(rng.bytes(18))
  record
}

fn describe(health: Health) -> Text {
  (use, wear) = match health {
    :in_use(slot, wear) => ("slot {slot}", wear)
    :spare(wear) => ("spare ", wear)
    :retired => return "retired"
    :reserved => return "reserved"
  }

  outlook = if wear.tolerance is some(more) {
    "sure to survive {more} more"
  } else {
    "no guarantee"
  }

  stuck = "{wear.stuck_cells}".pad_start(2)
  "{use}  {stuck} stuck, {wear.pointers_spent} of 3 pointers spent, {outlook}"
}

fn print_rows(edit store: Store) {
  for row in u32(0)..row_count { Console.print("  row {row}: {describe(store.inspect(row))}") }
}

// How long the same chip lasts if each record is written just as it is.
fn minutes_without_coding(take chip: Chip) -> Int {
  var rng = random.new(1), minute = 0
  with Cells = take chip {
    loop {
      record = reading(minute, edit rng)
      var row = Cells.read(u32(minute % slot_count))
      for word in 0..2 { row.words[word] = record.load_le64(8 * word) }
      row.words[2] = record[16..].load_le64_padded()
      Cells.write(u32(minute % slot_count), row)
      if Cells.read(u32(minute % slot_count)) != row { return minute }
      minute += 1
    }
  }
}

fn main() {
  chip = Chip.wearing(row_count, least: 100, most: 20_000, seed: 7)
  Console.print(
    "With no coding or spares, a reading is garbled at minute {minutes_without_coding(chip)}."
  )

  with Cells = take chip {
    var store = Store.format(slot_count), rng = random.new(1), minute = 0
    loop {
      slot = minute % slot_count
      record = reading(minute, edit rng)
      receipt = store.write(slot, record) catch problem {
        Console.print("Minute {minute}: {problem}.")
        break
      }

      // The ring could restart at any time, and needs nothing but the cells to carry on.
      store = Store.open(slot_count)
      if store.read(slot) != record { panic("an acknowledged reading didn't read back") }

      if receipt.rows_retired > 0 {
        Console.print("Minute {minute}: slot {slot} moves to row {receipt.row}.")
      }

      minute += 1
      if minute % 8000 == 0 {
        Console.print("Minute {minute}:")
        print_rows(edit store)
      }
    }

    print_rows(edit store)
  }
}
