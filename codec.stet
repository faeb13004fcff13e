// Turns a record into a row that agrees with its stuck cells, and back. It touches no memory, so
// it also suits a caller that places its own rows.
//
//     cells 0..176    the record
//           176..192  a check, which tells a record from a blank or damaged row
//           192..208  the slot that the record belongs to
//           208..212  zeros
//           212..229  the selector of the mask that all of those cells are written under
//           229..256  three repair pointers, for the stuck cells that no mask can fit

pub module

part proofs/codec

import ./bits { Bits, Stuck }
import ./coding/masks { Solution }
import ./coding/pointers

pub const record_size = 22
pub const max_slots = 1 << 16

pub type Record = [u8; record_size]
pub type Slot = Int where 0 <= it < max_slots

// What a row holds.
pub data Entry { slot: Slot, record: Record }

// The 16-bit pieces of the record, the check and the spread slot XOR to this. It has many ones, so
// that a blank row is far from any entry.
const check_total: u64 = 0xb7ed

// Returns a row that decodes to the entry and agrees with the stuck cells, if there is one. No
// other such row spends fewer pointers.
pub fn encode(entry: Entry, stuck: Stuck) -> Bits? {
  claim if result is some(row) { decode(row) == entry }
  claim if result is some(row) { stuck.conflicts(row).is_empty() }

  prove every row: Bits {
    if stands_for(row, pack(entry)) { decode(row) == entry }
  } by {
    decoding_unpacks(row, pack(entry))
  }

  fit(pack(entry), stuck)
}

// Hides the stuck cells of a plain row, with a mask and as few pointers as it takes.
fn fit(plain: Bits, stuck: Stuck) -> Bits? {
  proved require is_plain(plain)
  claim if result is some(row) { stands_for(row, plain) }
  claim if result is some(row) { stuck.conflicts(row).is_empty() }

  proof plain_reads_as_itself(plain)
  if stuck.conflicts(plain).is_empty() { return plain }

  // A pointer that's stuck in use flips its cell whatever we do, so the mask has to allow for that.
  idle = pointers.idle(stuck)
  solution = masks.solve(plain.xor(pointers.flips(idle)), stuck)
  row = solution.row.union(idle)
  proof reads_back(plain, idle, solution.row, bits.zeros, idle)
  if stuck.conflicts(row).is_empty() { return row }

  proof nearby_rows_read_back(plain, solution, idle, stuck)
  for budget in 1..=pointers.pointer_count {
    if repair(solution, idle, stuck, budget) is some(repaired) { return repaired }
  }

  none
}

// Returns a row's entry, or none if it fails its check. It needn't know which cells are stuck.
pub fn decode(row: Bits) -> Entry? {
  repaired = row.xor(pointers.flips(row))
  unpack(repaired.xor(masks.named_by(repaired)))
}

// How many of a row's three repair pointers are in use.
pub fn pointers_spent(row: Bits) -> Int { pointers.spent(row) }

// How many more cells can stick, anywhere and at any values, with every record still sure to fit.
// It's 8 for a new row. It's none if some records may not fit already.
pub fn tolerance(stuck: Stuck) -> Size? {
  // A mask satisfies every independent equation, and each of the others can need a pointer. So a
  // new stuck cell at worst needs one pointer or spoils one, and the first five masked cells do
  // neither.
  equations = stuck.cells.intersection(masks.masked_cells).count()
  dependent = equations - masks.solve(bits.zeros, stuck).rank
  Size.of(max(masks.always_maskable - equations, 0) + pointers.healthy(stuck) - dependent)
}

// Looks for a mask whose conflicts can be covered by `budget` pointers.
fn repair(solution: Solution, idle: Bits, stuck: Stuck, budget: Int) -> Bits? {
  require 1 <= budget <= pointers.pointer_count
  claim if result is not none {
    any masked: Bits {
      solution.leads(solution.row, masked, solution.rank, budget)
        and patch(masked, idle, stuck, budget) == result
    }
  }

  solution.find_nearby(budget, masked => patch(masked, idle, stuck, budget))
}

// Gives in to the stuck cells that a masked row conflicts with, and aims a pointer at each.
fn patch(masked: Bits, idle: Bits, stuck: Stuck, budget: Int) -> Bits? {
  wrong = stuck.conflicts(masked).intersection(masks.masked_cells)
  if wrong.count() > budget { return none }
  masked.xor(wrong).union(try pointers.aim(idle, wrong, stuck))
}

fn pack(entry: Entry) -> Bits {
  claim unpack(result) == entry
  claim is_plain(result)

  record = entry.record
  low = record.load_le64(0)
  middle = record.load_le64(8)
  high = u64(record.load_le32(16)) | (u64(record.load_le16(20)) << 32)
  slot = u64(entry.slot)
  check = folded(low ^ middle ^ high ^ spread(slot)) ^ check_total
  Bits { words: [low, middle, high | (check << 48), slot] }
}

fn unpack(plain: Bits) -> Entry? {
  [low, middle, high, last] = plain.words
  slot = last & 0xf_ffff
  if slot >= max_slots or folded(low ^ middle ^ high ^ spread(slot)) != check_total { return none }

  var record = [u8(0); record_size]
  record.store_le64(0, low)
  record.store_le64(8, middle)
  record.store_le32(16, u32.wrap(high))
  record.store_le16(20, u16.wrap(high >> 32))
  Entry { slot: Int(slot), record }
}

// Gives each of a slot's bits seven places in the check. With these shifts, the unmasked rows of
// any two slots differ in eight cells or more, so a few failures can't make one pass for the other.
fn spread(slot: u64) -> u64 {
  require slot < max_slots

  slot ^ (slot << 1) ^ (slot << 2) ^ (slot << 3) ^ (slot << 4) ^ (slot << 6) ^ (slot << 9)
}

// The XOR of a word's four 16-bit pieces.
fn folded(word: u64) -> u64 {
  half = word ^ (word >> 32)
  (half ^ (half >> 16)) & 0xffff
}
