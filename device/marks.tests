import random
import ../bits { Stuck }
import ../codec { Entry }
import ../helpers { chip_with, stick_more, stuck_at }
import ../plain
import ./rows { erase }

fn worn_mark(seed: Int) -> Bits {
  var rng = random.new(seed), worn = Stuck.new()
  stick_more(edit worn, edit rng, 64)
  var chip = chip_with(stuck_at(worn.cells, retired_mark.inverted()))
  with Cells = edit chip { expect erase(0, retired_mark) is none }
  chip.peek(0)
}

test "the mark shows through 64 stuck cells" (seed: Int) {
  expect is_marked_retired(worn_mark(seed))
}

test "it still shows if those cells made it pass for an entry" {
  held = worn_mark(850457)
  expect held.xor(retired_mark).count() == 65 and is_marked_retired(held)
}

expect not is_marked_retired(bits.zeros) and not is_marked_retired(bits.ones)

test "a record that looks like the mark isn't taken for it" {
  var record = [u8(0); 22]
  for at in 0..22 { record[at] = retired_mark.words[at / 8].le_bytes()[at % 8] }
  held = plain.row_for(Entry { slot: 0x6c89, record }, bits.zeros)
  expect held.xor(retired_mark).count() <= 64 and not is_marked_retired(held)
}
