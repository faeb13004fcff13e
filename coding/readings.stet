// Turns a numbered reading into a record, and back.
//
//     bytes 0..16   the reading
//           16..20  its number
//           20..22  a check, which is a hash of both and of their place, and is never 0
//
// The codec's checks are sums, so they often pass a row that's part one record and part a similar
// one. This check isn't a sum, so it's only fooled by chance. It also seeds a pad that the other 20
// bytes are XORed with, so that any two records differ in random cells, however alike the readings.

import splitmix
import ../codec { Record, Slot }

pub const reading_size = 16
pub const max_number = 4_294_967_295

pub type Reading = [u8; reading_size]
pub type Number = Int where 1 <= it <= max_number

pub data Numbered { number: Number, reading: Reading }

// A slot, and the first and last slots of its log. A record is only a reading in its own place.
pub data Place { first: Slot, last: Slot, slot: Slot }

// The 20 bytes that the check covers.
data Body { low: u64, high: u64, number: u32 }

pub fn pack(numbered: Numbered, place: Place) -> Record {
  claim unpack(result, place) == numbered

  body = Body.of(numbered)
  check = check_of(body, place)
  proof padding_twice(body, pad_for(check, place))
  joined(body.xor(pad_for(check, place)), check)
}

// Returns none for a record of zeros, and for all but about one in 65,536 other records.
pub fn unpack(record: Record, place: Place) -> Numbered? {
  claim if record == [u8(0); codec.record_size] { result is none }

  (padded, check) = split(record)
  body = padded.xor(pad_for(check, place))
  if check_of(body, place) != check { return none }
  body.numbered()
}

fn Body.of(numbered: Numbered) -> Body {
  claim result.numbered() == numbered

  reading = numbered.reading
  Body { low: reading.load_le64(0), high: reading.load_le64(8), number: u32(numbered.number) }
}

fn Body.numbered(self) -> Numbered? {
  var reading = [u8(0); reading_size]
  reading.store_le64(0, @low)
  reading.store_le64(8, @high)
  Numbered { number: try Number.of(@number), reading }
}

fn joined(body: Body, check: u16) -> Record {
  claim split(result) == (body, check)

  var record = [u8(0); codec.record_size]
  record.store_le64(0, body.low)
  record.store_le64(8, body.high)
  record.store_le32(16, body.number)
  record.store_le16(20, check)
  record
}

fn split(record: Record) -> (Body, u16) {
  body = Body { low: record.load_le64(0), high: record.load_le64(8), number: record.load_le32(16) }
  (body, record.load_le16(20))
}

fn check_of(body: Body, place: Place) -> u16 {
  var hash = splitmix.mix(place.key())
  for word in [body.low, body.high, u64(body.number)] { hash = splitmix.mix(hash ^ word) }
  u16(1 + hash % 0xffff)
}

fn pad_for(check: u16, place: Place) -> Body {
  var state = place.key() | (u64(check) << 48)
  low = splitmix.next(edit state)
  high = splitmix.next(edit state)
  Body { low, high, number: u32.wrap(splitmix.next(edit state)) }
}

fn Place.key(self) -> u64 { u64(@first) | (u64(@last) << 16) | (u64(@slot) << 32) }

fn Body.xor(self, other: Body) -> Body {
  Body { low: @low ^ other.low, high: @high ^ other.high, number: @number ^ other.number }
}

proof fn padding_twice(body: Body, pad: Body) { claim body.xor(pad).xor(pad) == body }
