// One bit for each cell of a row. It can be what the row holds, a mask, or a set of cells.

pub module

part proofs/bits

pub const cells_per_row = 256

pub type Cell = Int where 0 <= it < cells_per_row

// Cell c is bit c % 64 of words[c / 64].
pub data Bits { words: [u64; 4] }

pub const zeros: Bits = Bits { words: [0, 0, 0, 0] }
pub const ones: Bits = zeros.inverted()

// The set that has just this cell.
pub fn only(cell: Cell) -> Bits {
  var bits = zeros
  bits.flip(cell)
  bits
}

pub fn Bits.has(self, cell: Cell) -> Bool {
  claim result == @holds(cell)

  ((@words[cell / 64] >> (cell % 64)) & 1) == 1
}

// The same, for proofs that needn't look at the words.
pub spec fn Bits.holds(self, cell: Cell) -> Bool {
  opaque
  has_bit(@words[cell / 64], cell % 64)
}

pub fn Bits.flip(edit self, cell: Cell) {
  claim self == (old self).xor(single(cell))

  @words[cell / 64] ^= u64(1) << (cell % 64)
}

// What `only` returns, spelled out for proofs.
pub spec fn single(cell: Cell) -> Bits {
  opaque
  bit = u64(1) <<% (cell % 64)
  Bits {
    words: [
      if cell / 64 == 0 { bit } else { 0 },
      if cell / 64 == 1 { bit } else { 0 },
      if cell / 64 == 2 { bit } else { 0 },
      if cell / 64 == 3 { bit } else { 0 },
    ],
  }
}

pub fn Bits.xor(self, other: Bits) -> Bits { @combined(other, (a, b) => a ^ b) }

pub fn Bits.union(self, other: Bits) -> Bits { @combined(other, (a, b) => a | b) }

pub fn Bits.intersection(self, other: Bits) -> Bits { @combined(other, (a, b) => a & b) }

pub fn Bits.without(self, other: Bits) -> Bits { @combined(other, (a, b) => a & ~b) }

pub fn Bits.inverted(self) -> Bits { @combined(self, (a, _) => ~a) }

pub fn Bits.is_empty(self) -> Bool { (@words[0] | @words[1] | @words[2] | @words[3]) == 0 }

pub fn Bits.count(self) -> Int {
  @words[0].count_ones() + @words[1].count_ones() + @words[2].count_ones() + @words[3].count_ones()
}

// The lowest cell whose bit is set.
pub fn Bits.first(self) -> Cell? {
  claim if result is some(cell) { @has(cell) } else { @is_empty() }

  for index, word in @words {
    if word != 0 { return index * 64 + word.trailing_zeros() }
  }

  none
}

inline fn Bits.combined(self, other: Bits, combine: fn(u64, u64) -> u64) -> Bits {
  Bits {
    words: [
      combine(@words[0], other.words[0]),
      combine(@words[1], other.words[1]),
      combine(@words[2], other.words[2]),
      combine(@words[3], other.words[3]),
    ],
  }
}

// The cells of a row that are known to be stuck, and what each of them is stuck at.
pub type Stuck { pub readonly cells: Bits = zeros, pub readonly values: Bits = zeros }
  claim @values.without(@cells).is_empty()

pub fn Stuck.new() -> Stuck { Stuck {} }

// Records that these cells are stuck at the values that they have in `row`.
pub fn Stuck.add(edit self, cells: Bits, row: Bits) {
  claim if not cells.without(old @cells).is_empty() { @room_left() < (old self).room_left() }

  @cells = @cells.union(cells)
  @values = @values.without(cells).union(row.intersection(cells))
}

// The stuck cells that would be wrong if `row` were written.
pub fn Stuck.conflicts(self, row: Bits) -> Bits { row.xor(@values).intersection(@cells) }

// A number that gets smaller whenever another cell is added, to show that a search for them ends.
pub spec fn Stuck.room_left(self) -> Int { ones.weight() - @cells.weight() }
