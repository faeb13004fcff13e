import random
import ../helpers { random_record }

const here = Place { first: 1, last: 4, slot: 2 }

test "a reading comes back with its number" (numbered: Numbered, place: Place) {
  expect unpack(pack(numbered, place), place) == numbered
}

// Readings outlive the firmware that wrote them.
test "the format doesn't change" {
  reading: Reading = [0, 1, 2, 3, 4, 5, 6, 7, 8, 9, 10, 11, 12, 13, 14, 15]
  expect pack(Numbered { number: 0x0102_0304, reading }, here) == [
    222, 88, 29, 3, 200, 240, 176, 13, 217, 50, 80, 22, 84, 141, 228, 122, 87, 105, 96, 187, 106,
    144,
  ]
}

test "a freshly formatted record is no reading" (place: Place) {
  expect unpack([0; 22], place) is none
}

test "a reading isn't one in another slot, or in another run" {
  record = pack(Numbered { number: 1, reading: [1; 16] }, here)
  elsewhere = each(Place { ..here, slot: 3 }, Place { ..here, first: 0 }, Place { ..here, last: 5 })
  expect unpack(record, elsewhere) is none
}

test "about one other record in 65,536 passes for a reading" {
  var rng = random.new(0), passed = 0
  for _ in 0..10 * 65_536 {
    passed += Int(unpack(random_record(edit rng), here) is not none)
  }

  expect passed <= 20
}

test "the records of equal readings differ in about half of their bits" {
  record_of = List.filled_by(1001, at => pack(Numbered { number: at + 1, reading: [0; 16] }, here))
  for bit in 0..176 {
    var changes = 0
    for at in 0..1000 {
      changes += ((record_of[at][bit / 8] ^ record_of[at + 1][bit / 8]) >> (bit % 8)) & 1
    }

    expect 430 <= changes <= 570
  }
}

test "tombstones and readings come back as what they are" (
  tombstone: Tombstone,
  numbered: Numbered,
  place: Place,
) {
  expect contents_of(pack(numbered, place), place) == Contents.reading(numbered)
  expect contents_of(pack_tombstone(tombstone, place), place) == Contents.tombstone(tombstone)
  expect unpack(pack_tombstone(tombstone, place), place) is none
  expect contents_of([0; 22], place) is none
}

test "a reading with a tombstone's bytes is still a reading" (tombstone: Tombstone) {
  body = Body { ..Body.of_tombstone(tombstone), number: u32(tombstone.number) }
  expect contents_of(seal(body, here), here) is some(:reading(_))
}

test "a tombstone whose number has changed isn't one, even if its check passes" {
  body = Body.of_tombstone(Tombstone { number: 7, replaced_newest: false })
  changed = Body { ..body, low: body.low ^ (u64(1) << each(0..64)) }
  expect contents_of(seal(changed, here), here) is none
}

test "a tombstone's format doesn't change" {
  expect pack_tombstone(Tombstone { number: 0x0102_0304, replaced_newest: true }, here) == [
    70, 188, 210, 172, 153, 102, 157, 67, 23, 150, 38, 122, 133, 40, 247, 138, 242, 186, 230, 77,
    155, 233,
  ]
}
