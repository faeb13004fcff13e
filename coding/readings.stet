// Turns a numbered reading, or the tombstone of a discarded one, into a record and back.
//
//     bytes 0..16   the reading
//           16..20  its number
//           20..22  a check, which is a hash of both and of their place, and is never 0
//
// The codec's checks are sums, so they pass some changes of four cells, and any other record that's
// in the slot. This check isn't a sum, so it's only fooled by chance. It also seeds a pad that the
// other 20 bytes are XORed with, so that any two records differ in random cells, however alike the
// readings.
//
// A tombstone has the same check and pad, and 0 where a reading has its number:
//
//     bytes 0..4    its number
//           4..8    1 if it replaced the newest reading, or else 0
//           8..16   a hash of those, so that no other record is taken for one just by passing the check

import splitmix
import ../codec { Record, Slot }

pub const reading_size = 16
pub const max_number = 4_294_967_295

pub type Reading = [u8; reading_size]
pub type Number = Int where 1 <= it <= max_number

pub data Numbered { number: Number, reading: Reading }

// What a discard leaves in a slot. The log has used every number up to this one.
pub data Tombstone { number: Number, replaced_newest: Bool }

pub type Contents = reading(Numbered) | tombstone(Tombstone)

pub fn Contents.number(self) -> Number {
  match self {
    :reading(found) => found.number
    :tombstone(found) => found.number
  }
}

// A slot, and the first and last slots of its log. A record is only a reading in its own place.
pub data Place { first: Slot, last: Slot, slot: Slot }

// The 20 bytes that the check covers.
data Body { low: u64, high: u64, number: u32 }

pub fn pack(numbered: Numbered, place: Place) -> Record {
  claim unpack(result, place) == numbered

  seal(Body.of(numbered), place)
}

pub fn pack_tombstone(tombstone: Tombstone, place: Place) -> Record {
  claim contents_of(result, place) == Contents.tombstone(tombstone)
  claim unpack(result, place) is none

  seal(Body.of_tombstone(tombstone), place)
}

// Returns none for a record of zeros, and for all but about one in 65,536 other records.
pub fn unpack(record: Record, place: Place) -> Numbered? {
  claim if record == [u8(0); codec.record_size] { result is none }

  (try unseal(record, place)).numbered()
}

// Like `unpack`, but finds tombstones too.
pub fn contents_of(record: Record, place: Place) -> Contents? {
  claim unpack(record, place) == if result is some(:reading(found)) { some(found) } else { none }
  claim if record == [u8(0); codec.record_size] { result is none }

  body = try unseal(record, place)
  if body.numbered() is some(found) { :reading(found) } else { :tombstone(try body.tombstone()) }
}

inline fn seal(body: Body, place: Place) -> Record {
  claim unseal(result, place) == body

  check = check_of(body, place)
  proof padding_twice(body, pad_for(check, place))
  joined(body.xor(pad_for(check, place)), check)
}

inline fn unseal(record: Record, place: Place) -> Body? {
  (padded, check) = split(record)
  body = padded.xor(pad_for(check, place))
  if check_of(body, place) != check { return none }
  body
}

fn Body.of(numbered: Numbered) -> Body {
  claim result.numbered() == numbered

  reading = numbered.reading
  Body { low: reading.load_le64(0), high: reading.load_le64(8), number: u32(numbered.number) }
}

fn Body.numbered(self) -> Numbered? {
  var reading = [u8(0); reading_size]
  reading.store_le64(0, @low)
  reading.store_le64(8, @high)
  Numbered { number: try Number.of(@number), reading }
}

fn Body.of_tombstone(tombstone: Tombstone) -> Body {
  claim result.tombstone() == tombstone and result.number == 0

  low = u64(tombstone.number) | (u64(tombstone.replaced_newest) << 32)
  Body { low, high: splitmix.mix(low), number: 0 }
}

fn Body.tombstone(self) -> Tombstone? {
  if @number != 0 or @high != splitmix.mix(@low) { return none }
  Tombstone { number: try Number.of(u32.wrap(@low)), replaced_newest: @low >> 32 == 1 }
}

fn joined(body: Body, check: u16) -> Record {
  claim split(result) == (body, check)

  var record = [u8(0); codec.record_size]
  record.store_le64(0, body.low)
  record.store_le64(8, body.high)
  record.store_le32(16, body.number)
  record.store_le16(20, check)
  record
}

fn split(record: Record) -> (Body, u16) {
  body = Body { low: record.load_le64(0), high: record.load_le64(8), number: record.load_le32(16) }
  (body, record.load_le16(20))
}

fn check_of(body: Body, place: Place) -> u16 {
  var hash = splitmix.mix(place.key())
  for word in [body.low, body.high, u64(body.number)] { hash = splitmix.mix(hash ^ word) }
  u16(1 + hash % 0xffff)
}

fn pad_for(check: u16, place: Place) -> Body {
  var state = place.key() | (u64(check) << 48)
  low = splitmix.next(edit state)
  high = splitmix.next(edit state)
  Body { low, high, number: u32.wrap(splitmix.next(edit state)) }
}

fn Place.key(self) -> u64 { u64(@first) | (u64(@last) << 16) | (u64(@slot) << 32) }

fn Body.xor(self, other: Body) -> Body {
  Body { low: @low ^ other.low, high: @high ^ other.high, number: @number ^ other.number }
}

proof fn padding_twice(body: Body, pad: Body) { claim body.xor(pad).xor(pad) == body }
