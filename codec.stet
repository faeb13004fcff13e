// Turns a record into a row that agrees with its stuck cells, and back. It touches no memory, so
// it also suits a caller that places its own rows.
//
//     cells 0..176    the record
//           176..192  a check, which tells a record from a blank or damaged row
//           192..212  the slot that the record belongs to
//           212..229  the selector of the mask that all of those cells are written under

pub module

import ./bits { Bits, Stuck }
import ./coding/masks

pub const record_size = 22
pub const max_slots = 1 << 20

pub type Record = [u8; record_size]
pub type Slot = Int where 0 <= it < max_slots

// What a row holds.
pub data Entry { slot: Slot, record: Record }

// The 16-bit pieces of the record, the check and the slot XOR to this. It has many ones, so that a
// blank row is far from any entry.
const check_total: u64 = 0xb7ed

// Returns a row that decodes to the entry and agrees with the stuck cells, if there is one.
pub fn encode(entry: Entry, stuck: Stuck) -> Bits? {
  plain = pack(entry)
  if stuck.conflicts(plain).is_empty() { return plain }

  row = masks.solve(plain, stuck).row
  if stuck.conflicts(row).is_empty() { row } else { none }
}

// Returns a row's entry, or none if it fails its check. It needn't know which cells are stuck.
pub fn decode(row: Bits) -> Entry? { unpack(row.xor(masks.named_by(row))) }

fn pack(entry: Entry) -> Bits {
  record = entry.record
  low = record.load_le64(0)
  middle = record.load_le64(8)
  high = u64(record.load_le32(16)) | (u64(record.load_le16(20)) << 32)
  slot = u64(entry.slot)
  check = folded(low ^ middle ^ high ^ slot) ^ check_total
  Bits { words: [low, middle, high | (check << 48), slot] }
}

fn unpack(plain: Bits) -> Entry? {
  [low, middle, high, last] = plain.words
  slot = last & (max_slots - 1)
  if folded(low ^ middle ^ high ^ slot) != check_total { return none }

  var record = [u8(0); record_size]
  record.store_le64(0, low)
  record.store_le64(8, middle)
  record.store_le32(16, u32.wrap(high))
  record.store_le16(20, u16.wrap(high >> 32))
  Entry { slot: Int(slot), record }
}

// The XOR of a word's four 16-bit pieces.
fn folded(word: u64) -> u64 {
  half = word ^ (word >> 32)
  (half ^ (half >> 16)) & 0xffff
}
