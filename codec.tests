import random
import ./helpers { random_entry, stick_more }

test "a healthy row holds the record's own bytes" {
  entry = Entry { slot: 5, record: [u8(0xab); 22] }
  row = encode(entry, Stuck.new()) else panic("a healthy row holds anything")
  expect row.words == [0xabab_abab_abab_abab, 0xabab_abab_abab_abab, 0x1c43_abab_abab_abab, 5]
  expect decode(row) == entry
}

test "a mask hides any five stuck cells" (entry: Entry, cells: [u8; 5], values: Bits) {
  var stuck = Stuck.new()
  for cell in cells { stuck.add(bits.only(Int(cell) % masks.masked_count), values) }

  row = encode(entry, stuck) else panic("five stuck cells always fit")
  expect stuck.conflicts(row).is_empty() and decode(row) == entry
}

expect decode(bits.zeros) is none and decode(bits.ones) is none

test "one cell that changes later never gives a wrong record" (seed: Int) {
  var rng = random.new(seed), stuck = Stuck.new()
  entry = random_entry(edit rng)
  stick_more(edit stuck, edit rng, rng.below(24))
  row = encode(entry, stuck) else return
  for cell in 0..256 {
    decoded = decode(row.xor(bits.only(cell)))
    expect decoded is none or decoded == entry
  }
}
