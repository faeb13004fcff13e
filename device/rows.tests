import random
import ../codec { Record }
import ../coding/planning
import ../helpers {
  Recorder, chip_with, count_record, random_bits, random_entry, stick_more, stuck_at,
}
import ../plain
import ../simulated { Chip }

test "reading back does as well as knowing every stuck cell" (seed: Int) {
  var rng = random.new(seed)
  for count in 0..40 {
    var stuck = Stuck.new()
    stick_more(edit stuck, edit rng, count)
    entry = random_entry(edit rng)
    var chip = chip_with(stuck)

    stored = with Cells = edit chip { put(0, entry) }
    best = codec.encode(entry, stuck)
    expect stored.map(row => plain.pointers_spent(row))
      == best.map(row => plain.pointers_spent(row))
    if stored is some(row) { expect chip.peek(0) == row and plain.decode(row) == entry }
  }
}

test "a healthy row takes under ten writes, which change no cell twice" (
  entry: Entry,
  next: Record,
) {
  var recorder = Recorder { chip: Chip.new(1) }
  before = with Cells = edit recorder { put(0, entry) }
  recorder = Recorder { chip: recorder.chip }
  after = with Cells = edit recorder { put(0, Entry { ..entry, record: next }) }

  changes = (before else panic("it's healthy")).xor(after else panic("it's healthy"))
  expect recorder.rows.size < 10
  expect recorder.writes.sum(write => write.changed.count()) == changes.count()
}

// A row whose first cell takes the wrong value whenever that spoils an entry.
type Contrary { held: Bits = bits.zeros, spoiled: Int = 0 }

Contrary is Cells {
  fn row_count(self) -> u32 { 1 }
  fn read(self, _row: u32) -> Bits { @held }

  fn write(edit self, _row: u32, wanted: Bits) {
    @held = wanted
    if plain.decode(wanted) is not none {
      @held.flip(0)
      @spoiled += 1
    }
  }
}

test "a cell that won't stay stuck ends the attempt" (entry: Entry) with Cells = Contrary {} {
  expect put(0, entry) is none
  expect Cells.spoiled == 2
}

// Cells 0, 4, 16 and 20 cancel out in both checks. Every working cell of this row would complete an
// entry of zeros, so there's no safe way to the other entry that it can hold.
test "a row that has three pointers at one cell isn't given up for that" {
  (zeros, entry) =
    (Entry { slot: 0, record: [0; 22] }, Entry { slot: 0, record: count_record(0x11_0011) })
  var held = plain.row_for(zeros, bits.zeros), wanted = held.xor(bits.only(0))
  for pointer, cell in [4, 16, 20] {
    held.words[3] |= plain.pointer_to(0) << (37 + 9 * pointer)
    wanted.words[3] |= plain.pointer_to(cell) << (37 + 9 * pointer)
  }

  expect planning.next_step(held, wanted, entry) == held
  var chip = chip_with(stuck_at(held.xor(wanted).inverted(), held))
  with Cells = edit chip {
    Cells.write(0, held)
    expect put(0, entry) == wanted
  }
}

test "one working cell is enough to erase an entry" {
  working = each(0..229)
  var rng = random.new(working)
  held = plain.row_for(random_entry(edit rng), random_bits(edit rng))
  var chip = chip_with(stuck_at(bits.only(working).inverted(), held))

  // Asking for what's already there leaves all the work to the search for a working cell.
  with Cells = edit chip { expect erase(0, held) is none }
  expect plain.decode(chip.peek(0)) is none
}

test "a row is erased if any values of its working cells hold no entry" (seed: Int) {
  var rng = random.new(seed)
  for _ in 0..20 {
    held = plain.row_for(random_entry(edit rng), random_bits(edit rng))
    var working = bits.zeros, reachable: List<Bits> = [held]
    for _ in 0..rng.between(1, 4) {
      cell = bits.only(rng.between(226, 255))
      working = working.union(cell)
      reachable.append(reachable.map(row => row.xor(cell)))
    }

    var chip = chip_with(stuck_at(working.inverted(), held))
    frozen = with Cells = edit chip { erase(0, held) }
    expect (frozen is none) == reachable.any(row => plain.decode(row) is none)
  }
}

test "a frozen entry is reported" (entry: Entry) {
  var chip = chip_with(stuck_at(bits.ones, plain.row_for(entry, bits.zeros)))
  with Cells = edit chip { expect erase(0, retired_mark) == entry }
}

test "an entry is restored around a cell that has failed since" (entry: Entry, cell: bits.Cell) {
  before = plain.row_for(entry, bits.zeros)
  var chip = chip_with(stuck_at(bits.only(cell), before.inverted()))
  with Cells = edit chip { expect restore(0, before, entry) }
  expect plain.decode(chip.peek(0)) == entry
}
