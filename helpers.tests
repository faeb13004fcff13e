// The inputs that the other tests share, and the ways in which they harm a chip.

import random { Rng }
import ./bits { Bits, Cell, Stuck }
import ./cells { Cells }
import ./codec { Entry, Record }
import ./coding/readings { Reading }
import ./simulated { Chip }

pub fn random_bits(edit rng: Rng) -> Bits {
  Bits { words: [rng.next(), rng.next(), rng.next(), rng.next()] }
}

pub fn random_record(edit rng: Rng) -> Record {
  var record = [u8(0); codec.record_size]
  record.copy_from(rng.bytes(codec.record_size))
  record
}

pub fn random_reading(edit rng: Rng) -> Reading {
  var reading = [u8(0); readings.reading_size]
  reading.copy_from(rng.bytes(readings.reading_size))
  reading
}

pub fn random_entry(edit rng: Rng) -> Entry {
  Entry { slot: rng.below(codec.max_slots), record: random_record(edit rng) }
}

pub fn stuck_at(cells: Bits, values: Bits) -> Stuck {
  var stuck = Stuck.new()
  stuck.add(cells, values)
  stuck
}

// Sticks `count` more of the cells from `first` on, at random values.
pub fn stick_more(edit stuck: Stuck, edit rng: Rng, count: Int, first: Int = 0) {
  total = stuck.cells.count() + count
  while stuck.cells.count() < total {
    cell = rng.between(first, 255)
    if not stuck.cells.has(cell) { stuck.add(bits.only(cell), random_bits(edit rng)) }
  }
}

// Sticks these cells of a row at the values that they have in `values`.
pub fn stick(edit chip: Chip, row: u32, cells: Bits, values: Bits) {
  for cell in 0..256 {
    if cells.has(cell) { chip.stick(row, cell, values.has(cell)) }
  }
}

// Sticks a row's cells as they are, which doesn't harm its record.
pub fn freeze(edit chip: Chip, row: u32, cells: Bits = bits.ones) {
  stick(edit chip, row, cells, chip.peek(row))
}

// Does that to cells that are drawn at random. The same one may be drawn twice.
pub fn freeze_some(edit chip: Chip, row: u32, count: Int, edit rng: Rng) {
  for _ in 0..count { chip.freeze(row, rng.below(256)) }
}

// Sticks a cell at the opposite of its value, which usually damages the row's record.
pub fn fail_cell(edit chip: Chip, row: u32, cell: Cell = 0) {
  chip.stick(row, cell, not chip.peek(row).has(cell))
}

// A chip of one row, which has these stuck cells.
pub fn chip_with(stuck: Stuck) -> Chip {
  var chip = Chip.new(1)
  stick(edit chip, 0, stuck.cells, stuck.values)
  chip
}

pub fn truly_stuck(chip: Chip, row: u32) -> Stuck {
  stuck_at(chip.stuck_cells(row), chip.peek(row))
}

// The first `count` cells of a row.
pub fn first_cells(count: Int) -> Bits {
  var cells = bits.zeros
  for cell in 0..count { cells.flip(cell) }
  cells
}

// Sets of cells for a cut to change: none, all, each run of 32-bit words from the first, and some
// that are drawn.
pub fn cut_sets(seed: Int = 0) -> List<Bits> {
  var rng = random.new(seed)
  List.filled_by(9, words => first_cells(32 * words))
    + List.filled_by(8, _ => random_bits(edit rng))
}

pub fn filled(byte: u8) -> Record { [byte; codec.record_size] }

// A record of this number, little-endian.
pub fn count_record(count: u32) -> Record {
  var record = [u8(0); codec.record_size]
  record.store_le32(0, count)
  record
}

// A row write, how many came before it, and the cells that it changed.
pub data RowWrite { after_writes: Size, row: u32, changed: Bits }

// A chip that lists the row of every write, and the writes which change it. Cutting any other is no
// different from cutting one of those with no cells, or with all.
pub data Recorder { chip: Chip, rows: List<u32> = [], writes: List<RowWrite> = [] }

pub Recorder is Cells {
  fn row_count(self) -> u32 {
    with Cells = copy @chip { Cells.row_count() }
  }

  fn read(self, row: u32) -> Bits { @chip.peek(row) }

  fn write(edit self, row: u32, wanted: Bits) {
    held = @chip.peek(row)
    with Cells = edit @chip { Cells.write(row, wanted) }
    changed = @chip.peek(row).xor(held)
    if not changed.is_empty() {
      @writes.push(RowWrite { after_writes: @rows.size, row, changed })
    }

    @rows.push(row)
  }
}
