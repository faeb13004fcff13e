import random
import ../helpers { chip_with, random_entry, stick_more }
import ../plain

test "reading back does as well as knowing every stuck cell" (seed: Int) {
  var rng = random.new(seed)
  for count in 0..40 {
    var stuck = Stuck.new()
    stick_more(edit stuck, edit rng, count)
    entry = random_entry(edit rng)
    var chip = chip_with(stuck)

    stored = with Cells = edit chip { put(0, entry) }
    best = codec.encode(entry, stuck)
    expect stored.map(row => plain.pointers_spent(row))
      == best.map(row => plain.pointers_spent(row))
    if stored is some(row) { expect chip.peek(0) == row and plain.decode(row) == entry }
  }
}

test "a healthy row takes one write and one read" (entry: Entry)
    with Cells = chip_with(Stuck.new()) {
  expect put(0, entry) is not none
  expect Cells.write.calls.size == 1 and Cells.read.calls.size == 1
}

// A row whose first cell always takes the wrong value.
type Contrary { held: Bits = bits.zeros }

Contrary is Cells {
  fn row_count(self) -> u32 { 1 }
  fn read(self, _row: u32) -> Bits { @held }
  fn write(edit self, _row: u32, wanted: Bits) { @held = wanted.xor(bits.only(0)) }
}

test "a cell that won't stay stuck ends the attempt" (entry: Entry) with Cells = Contrary {} {
  expect put(0, entry) is none
  expect Cells.write.calls.size == 2
}
