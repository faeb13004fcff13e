import random
import ../helpers { chip_with, random_bits, random_entry, stick_more }
import ../plain

test "reading back does as well as knowing every stuck cell" (seed: Int) {
  var rng = random.new(seed)
  for count in 0..40 {
    var stuck = Stuck.new()
    stick_more(edit stuck, edit rng, count)
    entry = random_entry(edit rng)
    var chip = chip_with(stuck)

    stored = with Cells = edit chip { put(0, entry) }
    best = codec.encode(entry, stuck)
    expect stored.map(row => plain.pointers_spent(row))
      == best.map(row => plain.pointers_spent(row))
    if stored is some(row) { expect chip.peek(0) == row and plain.decode(row) == entry }
  }
}

test "a healthy row takes one write and one read" (entry: Entry)
    with Cells = chip_with(Stuck.new()) {
  expect put(0, entry) is not none
  expect Cells.write.calls.size == 1 and Cells.read.calls.size == 1
}

// A row whose first cell always takes the wrong value.
type Contrary { held: Bits = bits.zeros }

Contrary is Cells {
  fn row_count(self) -> u32 { 1 }
  fn read(self, _row: u32) -> Bits { @held }
  fn write(edit self, _row: u32, wanted: Bits) { @held = wanted.xor(bits.only(0)) }
}

test "a cell that won't stay stuck ends the attempt" (entry: Entry) with Cells = Contrary {} {
  expect put(0, entry) is none
  expect Cells.write.calls.size == 2
}

fn stuck_at(cells: Bits, values: Bits) -> Stuck {
  var stuck = Stuck.new()
  stuck.add(cells, values)
  stuck
}

test "one working cell is enough to erase an entry" {
  working = each(0..229)
  var rng = random.new(working)
  held = plain.row_for(random_entry(edit rng), random_bits(edit rng))
  var chip = chip_with(stuck_at(bits.only(working).inverted(), held))

  // Asking for what's already there leaves all the work to the search for a working cell.
  with Cells = edit chip { expect erase(0, held) is none }
  expect plain.decode(chip.peek(0)) is none
}

test "a row is erased if any values of its working cells hold no entry" (seed: Int) {
  var rng = random.new(seed)
  for _ in 0..20 {
    held = plain.row_for(random_entry(edit rng), random_bits(edit rng))
    var working = bits.zeros, reachable: List<Bits> = [held]
    for _ in 0..rng.between(1, 4) {
      cell = bits.only(rng.between(226, 255))
      working = working.union(cell)
      reachable.append(reachable.map(row => row.xor(cell)))
    }

    var chip = chip_with(stuck_at(working.inverted(), held))
    frozen = with Cells = edit chip { erase(0, held) }
    expect (frozen is none) == reachable.any(row => plain.decode(row) is none)
  }
}

test "a frozen entry is reported" (entry: Entry) {
  var chip = chip_with(stuck_at(bits.ones, plain.row_for(entry, bits.zeros)))
  with Cells = edit chip { expect erase(0, retired_mark) == entry }
}

fn worn_mark(seed: Int) -> Bits {
  var rng = random.new(seed), worn = Stuck.new()
  stick_more(edit worn, edit rng, 64)
  var chip = chip_with(stuck_at(worn.cells, retired_mark.inverted()))
  with Cells = edit chip { expect erase(0, retired_mark) is none }
  chip.peek(0)
}

test "the mark shows through 64 stuck cells" (seed: Int) {
  expect is_marked_retired(worn_mark(seed))
}

test "it still shows if those cells made it pass for an entry" {
  held = worn_mark(850457)
  expect held.xor(retired_mark).count() == 65 and is_marked_retired(held)
}

expect not is_marked_retired(bits.zeros) and not is_marked_retired(bits.ones)

test "a record that looks like the mark isn't taken for it" {
  var record = [u8(0); 22]
  for at in 0..22 { record[at] = retired_mark.words[at / 8].le_bytes()[at % 8] }
  held = plain.row_for(Entry { slot: 0x6c89, record }, bits.zeros)
  expect held.xor(retired_mark).count() <= 64 and not is_marked_retired(held)
}

test "an entry is restored around a cell that has failed since" (entry: Entry, cell: bits.Cell) {
  before = plain.row_for(entry, bits.zeros)
  var chip = chip_with(stuck_at(bits.only(cell), before.inverted()))
  with Cells = edit chip { expect restore(0, before, entry) }
  expect plain.decode(chip.peek(0)) == entry
}
