// Turns a record into a row that agrees with its stuck cells, and back. It touches no memory, so
// it also suits a caller that places its own rows.
//
//     cells 0..176    the record
//           176..192  a check, which tells a record from a blank or damaged row
//           192..208  the slot that the record belongs to
//           208..212  a second check, for changes that cancel out in the first
//           212..229  the selector of the mask that all of those cells are written under
//           229..256  three repair pointers, for the stuck cells that no mask can fit

pub module

part proofs/changes, proofs/codec, proofs/fewest

import ./bits { Bits, Cell, Stuck }
import ./coding/masks { Solution }
import ./coding/pointers

pub const record_size = 22
pub const max_slots = 1 << 16

pub type Record = [u8; record_size]
pub type Slot = Int where 0 <= it < max_slots

// What a row holds.
pub data Entry { slot: Slot, record: Record }

// The 16-bit pieces of the record, both checks and the spread slot XOR to this. It has many ones,
// so that a blank row is far from any entry.
internal const check_total: u64 = 0xb7ed

// How many bits the two checks have between them.
internal const check_bits = 20

// That can't tell the same bit of two pieces apart, so each of the record's pieces has a number for
// the second check. As in a Hamming code, they skip 0, which stands for the first check's cells,
// and 1, 2, 4 and 8, which stand for the second's own.
const piece_numbers = [3, 5, 6, 7, 9, 10, 11, 12, 13, 14, 15]

// For each bit of the second check, the record's cells whose piece has that bit in its number.
const piece_groups = make_piece_groups()

// Returns a row that decodes to the entry and agrees with the stuck cells, if there is one. No
// other such row spends fewer pointers.
pub fn encode(entry: Entry, stuck: Stuck) -> Bits? {
  claim if result is some(row) { is_encoding(row, entry, stuck) }
  claim every rival: Bits {
    if is_encoding(rival, entry, stuck) {
      result is some(row) and pointers_spent(row) <= pointers_spent(rival)
    }
  }

  proof encodings_are_disguises(entry, stuck)
  disguise(pack(entry), stuck)
}

// Whether a row reads as the entry, and can be written in spite of the stuck cells.
pub spec fn is_encoding(row: Bits, entry: Entry, stuck: Stuck) -> Bool {
  opaque
  decode(row) == entry and stuck.conflicts(row).is_empty()
}

// If any mask fits, no pointer is spent, unless all nine of a pointer's cells are stuck.
pub proof fn a_mask_comes_first(entry: Entry, stuck: Stuck, selector: Bits) {
  spec masked = pack(entry).xor(masks.named_by(selector))

  claim if masks.covered(stuck.conflicts(masked)).is_empty() and pointers.none_is_frozen(stuck) {
    encode(entry, stuck) is some(row) and pointers_spent(row) == 0
  } by {
    masks.names_a_mask(selector)
    a_fitting_mask_is_a_rival(pack(entry), masks.named_by(selector), stuck)
  }
}

// Hides the stuck cells of a plain row, with a mask and as few pointers as it takes.
fn disguise(plain: Bits, stuck: Stuck) -> Bits? {
  proved require is_plain(plain)
  claim if result is some(row) { is_disguise(row, plain, stuck) }
  claim needs(
    if result is some(row) { pointers.spent(row) } else { pointers.pointer_count + 1 },
    plain,
    stuck,
  )

  proof plain_reads_as_itself(plain)
  if stuck.conflicts(plain).is_empty() { return plain }

  // A pointer that's stuck in use flips its cell whatever we do, so the mask has to allow for that.
  idle = pointers.idle(stuck)
  solution = masks.solve(plain.xor(pointers.flips(idle)), stuck)
  row = solution.row.union(idle)
  proof masking_does_its_best(plain, solution, stuck)
  if stuck.conflicts(row).is_empty() { return row }

  for budget in 1..pointers.pointer_count + 1 {
    invariant needs(pointers.spent(idle) + budget, plain, stuck)

    proof repair_does_its_best(plain, solution, stuck, budget)
    if repair(solution, idle, stuck, budget) is some(repaired) { return repaired }
  }

  none
}

// Returns a row's entry, or none if it fails its check. It needn't know which cells are stuck.
pub fn decode(row: Bits) -> Entry? {
  repaired = row.xor(pointers.flips(row))
  unpack(repaired.xor(masks.named_by(repaired)))
}

// A row in which up to three cells have changed never passes for another record, or another slot's.
pub proof fn three_changes_give_no_other_entry(row: Bits, changed: Bits) {
  require row.xor(changed).count() <= 3
  claim decode(row) is none or decode(changed) is none or decode(changed) == decode(row)

  close_entries_are_equal(row, changed)
}

// How many of a row's three repair pointers are in use.
pub fn pointers_spent(row: Bits) -> Int { pointers.spent(row) }

// How many more cells can stick, anywhere and at any values, with every record still sure to fit.
// It's 8 for a new row. It's none if some records may not fit already.
pub fn tolerance(stuck: Stuck) -> Size? {
  // A mask satisfies every independent equation, and each of the others can need a pointer. So a
  // new stuck cell at worst needs one pointer or spoils one, and the first five masked cells do
  // neither.
  equations = stuck.cells.intersection(masks.masked_cells).count()
  dependent = equations - masks.solve(bits.zeros, stuck).rank
  Size.of(max(masks.always_maskable - equations, 0) + pointers.healthy(stuck) - dependent)
}

// Looks for a mask whose conflicts can be covered by `budget` pointers.
fn repair(solution: Solution, idle: Bits, stuck: Stuck, budget: Int) -> Bits? {
  require 1 <= budget <= pointers.pointer_count
  claim if result is not none {
    any masked: Bits {
      solution.leads(solution.row, masked, solution.rank, budget)
        and patch(masked, idle, stuck, budget) == result
    }
  }

  claim if result is none {
    every masked: Bits {
      if solution.leads(solution.row, masked, solution.rank, budget) {
        patch(masked, idle, stuck, budget) is none
      }
    }
  }

  solution.find_nearby(budget, masked => patch(masked, idle, stuck, budget))
}

// Gives in to the stuck cells that a masked row conflicts with, and aims a pointer at each.
fn patch(masked: Bits, idle: Bits, stuck: Stuck, budget: Int) -> Bits? {
  wrong = stuck.conflicts(masked).intersection(masks.masked_cells)
  if wrong.count() > budget { return none }
  masked.xor(wrong).union(try pointers.aim(idle, wrong, stuck))
}

// The row for an entry if no cell is stuck.
internal fn pack(entry: Entry) -> Bits {
  claim unpack(result) == entry
  claim is_plain(result)

  record = entry.record
  low = record.load_le64(0)
  middle = record.load_le64(8)
  high = u64(record.load_le32(16)) | (u64(record.load_le16(20)) << 32)
  slot = u64(entry.slot)
  second = second_check(low, middle, high)
  check = folded(low ^ middle ^ high ^ spread(slot) ^ second) ^ check_total
  proof second_check_ignores_the_first(low, middle, high, high | (check << 48))
  proof its_own_check_passes(low ^ middle, high, spread(slot), second)
  prove (slot | (second << 16)) & 0xffff == slot and ((slot | (second << 16)) >> 16) & 0xf == second
  Bits { words: [low, middle, high | (check << 48), slot | (second << 16)] }
}

fn unpack(plain: Bits) -> Entry? {
  [low, middle, high, last] = plain.words
  (slot, second) = (last & 0xffff, (last >> 16) & 0xf)
  if folded(low ^ middle ^ high ^ spread(slot) ^ second) != check_total { return none }
  if second_check(low, middle, high) != second { return none }

  var record = [u8(0); record_size]
  record.store_le64(0, low)
  record.store_le64(8, middle)
  record.store_le32(16, u32.wrap(high))
  record.store_le16(20, u16.wrap(high >> 32))
  Entry { slot: Int(slot), record }
}

fn first_sum(low: u64, middle: u64, high: u64, last: u64) -> u64 {
  folded(low ^ middle ^ high ^ spread(last & 0xffff) ^ ((last >> 16) & 0xf))
}

fn second_sum(low: u64, middle: u64, high: u64, last: u64) -> u64 {
  second_check(low, middle, high) ^ ((last >> 16) & 0xf)
}

fn plain_syndrome(plain: Bits) -> u64 {
  [low, middle, high, last] = plain.words
  first_sum(low, middle, high, last) ^ (second_sum(low, middle, high, last) << 16)
}

// What a row's two checks add up to, once its pointers are applied. An entry's is `check_total`.
internal fn syndrome(repaired: Bits) -> u64 {
  claim result < 1 << check_bits

  plain_syndrome(repaired.xor(masks.named_by(repaired)))
}

// Each of the record's ones counts as its piece's number, rotated within four bits by the one's
// place in the piece. This is the XOR of those.
fn second_check(low: u64, middle: u64, high: u64) -> u64 {
  claim result < 16

  var total: u64 = 0
  for bit, group in piece_groups {
    total ^= ((low & group[0]) ^ (middle & group[1]) ^ (high & group[2])).rotate_left(bit)
  }

  piece = folded(total)
  byte = piece ^ (piece >> 8)
  (byte ^ (byte >> 4)) & 0xf
}

fn make_piece_groups() -> [[u64; 3]; 4] {
  var groups = [[u64(0); 3]; 4]
  for piece, number in piece_numbers {
    for bit in 0..4 {
      if ((number >> bit) & 1) == 1 { groups[bit][piece / 4] |= u64(0xffff) << (piece % 4 * 16) }
    }
  }

  groups
}

// Gives each of a slot's bits seven places in the check. With these shifts, the unmasked rows of
// any two slots differ in eight cells or more, so a few failures can't make one pass for the other.
fn spread(slot: u64) -> u64 {
  require slot < max_slots

  slot ^ (slot << 1) ^ (slot << 2) ^ (slot << 3) ^ (slot << 4) ^ (slot << 6) ^ (slot << 9)
}

// The XOR of a word's four 16-bit pieces.
fn folded(word: u64) -> u64 {
  half = word ^ (word >> 32)
  (half ^ (half >> 16)) & 0xffff
}
