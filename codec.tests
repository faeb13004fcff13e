import random
import ./helpers { random_bits, random_entry, stick_more }
import ./plain

test "a healthy row holds the record's own bytes" {
  entry = Entry { slot: 5, record: [u8(0xab); 22] }
  row = encode(entry, Stuck.new()) else panic("a healthy row holds anything")
  expect row.words == [0xabab_abab_abab_abab, 0xabab_abab_abab_abab, 0x1765_abab_abab_abab, 5]
  expect decode(row) == entry
}

test "a mask hides any five stuck cells" (entry: Entry, cells: [u8; 5], values: Bits) {
  var stuck = Stuck.new()
  for cell in cells { stuck.add(bits.only(cell), values) }

  row = encode(entry, stuck) else panic("five stuck cells always fit")
  expect stuck.conflicts(row).is_empty() and decode(row) == entry
  expect pointers_spent(row) == 0
}

expect decode(bits.zeros) is none and decode(bits.ones) is none

test "one cell that changes later never gives a wrong record" (seed: Int) {
  var rng = random.new(seed), stuck = Stuck.new()
  entry = random_entry(edit rng)
  stick_more(edit stuck, edit rng, rng.below(24))
  row = encode(entry, stuck) else return
  for cell in 0..256 {
    decoded = decode(row.xor(bits.only(cell)))
    expect decoded is none or decoded == entry
  }
}

// Changes each cell from `first` on, with up to `more` later ones.
fn expect_no_other_entry(row: Bits, entry: Entry, more: Int, first: Int = 0) {
  for cell in first..256 {
    changed = row.xor(bits.only(cell))
    if decode(changed) is some(decoded) { expect decoded == entry }
    if more > 0 { expect_no_other_entry(changed, entry, more - 1, cell + 1) }
  }
}

test "nor do any two or three, in a healthy row" {
  entry = Entry { slot: 0, record: [u8(72); 22] }
  row = encode(entry, Stuck.new()) else panic("a healthy row holds anything")
  expect_no_other_entry(row, entry, more: 2)
}

test "nor in a row that needed a mask and two pointers" {
  entry = Entry { slot: 5, record: [u8(72); 22] }
  stuck = stuck_at(List.filled_by(22, n => 7 * n), bits.ones)
  row = encode(entry, stuck) else panic("two pointers are enough")
  expect pointers_spent(row) == 2 and not masks.named_by(row).is_empty()
  expect_no_other_entry(row, entry, more: 2)
}

test "nor under any mask and pointers" (entry: Entry, seed: Int) {
  var rng = random.new(seed)
  row = plain.row_for(entry, random_bits(edit rng))

  // One change is often to the selector or a pointer, since those do the most harm.
  first = rng.between(212 * rng.below(2), 255)
  expect_no_other_entry(row.xor(bits.only(first)), entry, more: 1)
}

test "four can, as README.md says" {
  entry = Entry { slot: 0, record: [u8(0); 22] }
  changed = pack(entry).xor(Bits { words: [0x11_0011, 0, 0, 0] })
  expect decode(changed) is some(decoded) and decoded != entry
}

// Rows are linear in their slot, so comparing each slot with slot 0 covers every pair.
test "it takes eight changed cells to turn an unmasked row into another slot's" {
  record = [u8(0); 22]
  first = pack(Entry { slot: 0, record })
  for slot in 1..max_slots { expect pack(Entry { slot, record }).xor(first).count() >= 8 }
}

test "any row decodes as it does cell by cell" (entry: Entry, noise: Bits) {
  // The noise chooses the mask and the pointers.
  row = plain.row_for(entry, noise)
  expect decode(row) == entry and plain.decode(row) == entry
  expect decode(noise) == plain.decode(noise)
  expect pointers_spent(row) == plain.pointers_spent(row)
}

// Returns how many pointers were spent, once it has checked that against a search of every mask.
fn checked_pointers(entry: Entry, stuck: Stuck) -> Int? {
  row = encode(entry, stuck)
  if row is some(found) {
    expect stuck.conflicts(found).is_empty() and plain.decode(found) == entry
  }

  spent = row.map(found => plain.pointers_spent(found))
  expect spent == plain.fewest_pointers(entry, stuck)
  spent
}

test "it spends the fewest pointers, and gives up only when nothing fits" {
  set_time_limit(120s)
  var rng = random.new(1), outcomes = Set<Int?>()
  for attempt in 0..150 {
    var stuck = Stuck.new()
    stick_more(edit stuck, edit rng, 14 + attempt % 30)
    outcomes.add(checked_pointers(random_entry(edit rng), stuck))
  }

  expect outcomes == Set<Int?>.of([0, 1, 2, 3, none])
}

test "it does as well when the selector and the pointers are the worn cells" (seed: Int) {
  set_time_limit(120s)
  var rng = random.new(seed), stuck = Stuck.new()
  stick_more(edit stuck, edit rng, rng.below(45), first: 212)
  stick_more(edit stuck, edit rng, rng.below(16))
  _ = checked_pointers(random_entry(edit rng), stuck)
}

test "it finds any encoding that exists" (seed: Int) {
  var rng = random.new(seed), worn = Stuck.new(), stuck = Stuck.new()
  entry = random_entry(edit rng)
  hidden = plain.row_for(entry, random_bits(edit rng))
  stick_more(edit worn, edit rng, rng.between(0, 256))
  stuck.add(worn.cells, hidden)

  row = encode(entry, stuck) else panic("the hidden row fits")
  expect stuck.conflicts(row).is_empty() and decode(row) == entry
  expect pointers_spent(row) <= pointers_spent(hidden)
}

test "a pointer with one working cell stays out of use" (entry: Entry, values: Bits) {
  working = each(0..9)
  var stuck = Stuck.new()
  for cell in 229..256 {
    if (cell - 229) % 9 != working { stuck.add(bits.only(cell), values) }
  }

  expect encode(entry, stuck).map(row => pointers_spent(row)) == 0
}

test "pointers that are stuck in use do no harm, wherever they point" {
  address = each(0..256)
  var rng = random.new(address), stuck = Stuck.new()
  value = plain.pointer_to(address)
  stuck.add(masks.masked_cells.inverted(), Bits { words: [0, 0, 0, (value * 0x40201) << 37] })
  if address < masks.masked_count { stuck.add(bits.only(address), random_bits(edit rng)) }

  entry = random_entry(edit rng)
  row = encode(entry, stuck) else panic("a mask can allow for one cell")
  expect stuck.conflicts(row).is_empty() and decode(row) == entry
}

// The equations of these cells cancel, since they're the terms of a multiple of the polynomial.
const dependent_cells: List<Cell> = [0, 1, 2, 3, 16, 98]

fn stuck_at(cells: [Cell], values: Bits) -> Stuck {
  var stuck = Stuck.new()
  for cell in cells { stuck.add(bits.only(cell), values) }
  stuck
}

test "tolerance falls as cells use up the mask and the pointers" {
  expect tolerance(Stuck.new()) == 8
  expect tolerance(stuck_at([7], bits.ones)) == 7
  expect tolerance(stuck_at([229, 230], bits.ones)) == 7
  expect tolerance(stuck_at([229, 238, 247], bits.ones)) == 5
  expect tolerance(stuck_at(List.filled_by(17, n => 212 + n), bits.ones)) == 3
  expect tolerance(stuck_at(dependent_cells, bits.ones)) == 2
  expect tolerance(stuck_at(List.filled_by(20, n => n), bits.ones)) == 0
  expect tolerance(stuck_at(List.filled_by(21, n => n), bits.ones)) is none
}

test "a new row survives the worst eight cells, but not the worst nine" {
  entry = Entry { slot: 0, record: [u8(0); 22] }

  // Each pointer has an address bit stuck at 1 that none of the six cells' addresses has.
  cells = dependent_cells + [236, 245, 254]
  values = bits.only(dependent_cells[0]).union(masks.masked_cells.inverted())
  expect encode(entry, stuck_at(cells, values)) is none

  var fewer = cells
  fewer.remove(each(0..9))
  expect encode(entry, stuck_at(fewer, values)) is not none
}

test "a row survives as many more stuck cells as its tolerance says" (seed: Int) {
  var rng = random.new(seed)
  for _ in 0..50 {
    var stuck = stuck_at(dependent_cells[..rng.between(0, 6)], random_bits(edit rng))
    stick_more(edit stuck, edit rng, rng.below(20))
    remaining = tolerance(stuck) else continue

    // Half of the new cells go among the pointers, where they do the most harm.
    for _ in 0..remaining {
      stick_more(edit stuck, edit rng, 1, first: 229 * rng.below(2))
    }

    expect encode(random_entry(edit rng), stuck) is not none
  }
}

test "tolerance is what the plain version works out" (seed: Int) {
  var rng = random.new(seed), stuck = stuck_at(dependent_cells[..rng.between(0, 6)], bits.ones)
  for _ in 0..30 {
    expect tolerance(stuck) == plain.tolerance(stuck)
    stick_more(edit stuck, edit rng, 1)
  }
}

// Random cells seldom do harm. Each of these is either beyond the masks' reach, or the top bit of a
// pointer's address, which can keep that pointer away from all of the others.
test "a row survives that many, even if they're chosen to do harm" (seed: Int) {
  var rng = random.new(seed), cells = copy dependent_cells[..5]
  for _ in 0..rng.below(14) { cells.push(rng.below(128)) }
  worn = stuck_at(cells, bits.zeros)
  remaining = tolerance(worn) else return

  var harmful = plain.pinned_cells(worn).filter(cell => cell < 128)
  harmful.truncate(3)
  harmful.append([236, 245, 254])
  rng.shuffle(edit harmful)
  for cell in harmful[..remaining] { cells.push(cell) }

  for _ in 0..100 {
    expect encode(random_entry(edit rng), stuck_at(cells, random_bits(edit rng))) is not none
  }
}
