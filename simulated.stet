// A simulated memory chip, whose cells stick when they're told to or when they wear out, and whose
// power can be cut.

pub module

import random
import ./bits { Bits, Cell, cells_per_row }
import ./cells { Cells }

type Row { values: Bits = bits.zeros, stuck: Bits = bits.zeros }

data Cut { after_writes: Size, cells: Bits }
type Power = on | until(Cut) | off

pub type Chip {
  rows: List<Row>,
  power: Power = :on,

  // How many more times each cell can change. It's empty if the cells never wear out.
  changes_left: List<[u32; cells_per_row]> = [],
}

// A chip of zeros, whose cells never wear out.
pub fn Chip.new(row_count: u32) -> Chip { Chip { rows: List.filled(row_count, Row {}) } }

// A chip of zeros, each of whose cells sticks after it has changed some number of times from
// `least` to `most`. The same seed gives the same chip.
pub fn Chip.wearing(row_count: u32, least: u32, most: u32, seed: Int) -> Chip {
  require 1 <= least <= most

  var chip = Chip.new(row_count), rng = random.new(seed)
  chip.changes_left.grow_to(row_count, [0; cells_per_row])
  for edit row in chip.changes_left {
    for edit changes in row { changes = u32(rng.between(least, most)) }
  }

  chip
}

// Stops a cell from changing, at the value that it has now.
pub fn Chip.freeze(edit self, row: u32, cell: Cell) { @stick(row, cell, @peek(row).has(cell)) }

// Sticks a cell at a value. If that's not what it held, this damages what the row stores.
pub fn Chip.stick(edit self, row: u32, cell: Cell, value: Bool) {
  edit target = @rows[row]
  if target.values.has(cell) != value { target.values.flip(cell) }
  target.stuck = target.stuck.union(bits.only(cell))
}

// Lets some more row writes finish, and cuts the power during the one after. That write changes
// only those of its cells that are among `cells`, and later ones change nothing. The code that's
// writing runs on, as a real ring's wouldn't, so ignore what it returns, and open the store again.
pub fn Chip.cut_power(edit self, after_writes: Size, cells: Bits) {
  if @has_power() { @power = :until(Cut { after_writes, cells }) }
}

// Lets writes happen again, and calls off a cut that hasn't come yet.
pub fn Chip.restore_power(edit self) { @power = :on }

// This is false from the write that was cut until the power is restored.
pub fn Chip.has_power(self) -> Bool { @power is not :off }

// What a row's cells hold.
pub fn Chip.peek(self, row: u32) -> Bits { @rows[row].values }

// The truth about a row, for tests and reports. The store never sees it.
pub fn Chip.stuck_cells(self, row: u32) -> Bits { @rows[row].stuck }

pub Chip is Cells {
  fn row_count(self) -> u32 { u32(@rows.size) }

  fn read(self, row: u32) -> Bits { @peek(row) }

  fn write(edit self, row: u32, wanted: Bits) {
    powered = @power.spend()
    edit target = @rows[row]
    changed = wanted.xor(target.values).without(target.stuck).intersection(powered)
    target.values = target.values.xor(changed)
    if not @changes_left.is_empty() {
      target.stuck = target.stuck.union(wear(edit @changes_left[row], changed))
    }
  }
}

// Counts a write, and returns the cells that it has the power to change.
fn Power.spend(edit self) -> Bits {
  match self {
    :on => bits.ones
    :off => bits.zeros
    :until(cut) if cut.after_writes == 0 => {
      self = :off
      cut.cells
    }
    :until(cut) => {
      self = :until(Cut { ..cut, after_writes: cut.after_writes - 1 })
      bits.ones
    }
  }
}

// Counts a change of each of these cells, and returns those that have now worn out.
fn wear(edit changes_left: [u32; cells_per_row], changed: Bits) -> Bits {
  var worn_out = bits.zeros
  for index, word in changed.words {
    var remaining = word
    while remaining != 0 {
      decreases remaining

      cell = index * 64 + remaining.trailing_zeros()
      changes_left[cell] -= 1
      if changes_left[cell] == 0 { worn_out.flip(cell) }
      remaining &= remaining - 1
    }
  }

  worn_out
}
