// Writes to one row at a time, and believes only what it reads back.

part proofs/rows

import ../bits { Bits, Stuck }
import ../cells { Cells }
import ../codec { Entry }
import ../coding/planning
import ../coding/pointers { pointer_count }
import ../terms/cutting { is_barred, is_safe_step, may_write }

// Writes a row, and returns what it really holds.
fn write_and_read(row: u32, wanted: Bits) -> Bits {
  claim Cells.write(row, wanted) called and Cells.write.calls.size == 1
  claim only_touches(row)
  claim after Cells.write(_, _) returned _ {
    last Cells.read(row) returned found and found == result
  }

  Cells.write(row, wanted)
  Cells.read(row)
}

// What a row was left with, and what it would have been if no cell had been held back.
data Steered { held: Bits, aim: Bits }

// Brings a row to `wanted` in steps, so that no cut leaves it with an entry other than its own or
// the goal. It asks each cell once, and holds back any that would complete some other entry.
fn steer(row: u32, wanted: Bits, goal: Entry?) -> Steered {
  claim before Cells.write(target, sent) {
    target == row and last Cells.read(row) returned held and is_safe_step(held, sent, goal)
  }

  claim only_touches(row)
  claim last Cells.read(row) returned found and found == result.held
  claim result.held == result.aim or is_barred(result.held, result.aim, goal)
  claim differs_where_stuck(result.aim, wanted, row)
  claim terminates

  var held = Cells.read(row), aim = wanted
  while held != aim {
    invariant only_touches(row)
    invariant last Cells.read(row) returned found and found == held
    invariant differs_where_stuck(aim, wanted, row)
    decreases held.xor(aim).weight()

    sent = planning.next_step(held, aim, goal)
    if sent == held { break }

    found = write_and_read(row, sent)
    proof giving_in(wanted, aim, held, sent, found)
    aim = given_in(aim, sent, found)
    held = found
  }

  Steered { held, aim }
}

// The aim, but with each cell that came out wrong left as it was found.
fn given_in(aim: Bits, sent: Bits, found: Bits) -> Bits {
  wrong = found.xor(sent)
  aim.without(wrong).union(found.intersection(wrong))
}

pub spec fn only_touches(row: u32) -> Bool {
  (every Cells.read(target) returned _ { target == row })
    and every Cells.write(target, _) returned _ { target == row }
}

// Each cell of the row that has failed to take a value is stuck at the other one in `truth`.
pub spec fn explains(truth: Stuck, row: u32) -> Bool {
  every write_and_read(target, wanted) returned found {
    target != row or is_explained(truth, wanted, found)
  }
}

spec fn differs_where_stuck(found: Bits, wanted: Bits, row: u32) -> Bool {
  every truth: Stuck {
    if explains(truth, row) { is_explained(truth, wanted, found) }
  }
}

// Whichever cells are really stuck, no encoding of the entry fits the row with fewer pointers.
pub spec fn needs(pointers: Int, row: u32, entry: Entry) -> Bool {
  every truth: Stuck {
    if explains(truth, row) { takes_at_least(pointers, entry, truth) }
  }
}

// It would take more pointers than a row has.
pub spec fn cannot_hold(row: u32, entry: Entry) -> Bool { needs(pointer_count + 1, row, entry) }

// Stores an entry, and returns what the row now holds. If the row can't hold it, this returns none,
// and may have left anything there.
//
// It starts with no list of stuck cells. Each read-back adds those that came out wrong, and a cell
// that never does needs no attention. What no mask fits for some cells, none fits for all of them,
// so knowing only some never wastes a pointer or a row.
pub fn put(row: u32, entry: Entry) -> Bits? {
  claim before Cells.write(target, sent) { target == row and may_write(row, sent, entry) }
  claim only_touches(row)
  claim if result is some(held) { last Cells.read(row) returned found and found == held }
  claim if result is some(held) { codec.decode(held) == entry }
  claim if result is some(held) {
    needs(codec.pointers_spent(held), row, entry)
  } else {
    cannot_hold(row, entry)
  }

  claim terminates

  var stuck = Stuck.new()
  loop {
    invariant every truth: Stuck {
      if explains(truth, row) { is_part_of(stuck, truth) }
    }

    // Each pass finds another stuck cell.
    decreases stuck.room_left()

    proof knowing_less_costs_nothing(entry, stuck)
    wanted = try codec.encode(entry, stuck)
    found = write_entry(row, wanted, entry)
    if found == wanted { return found }

    // If only cells that we'd allowed for are wrong, they're changing by themselves.
    wrong = found.xor(wanted)
    proof stuck_cells_stay_stuck(entry, stuck, wanted, found)
    if wrong.without(stuck.cells).is_empty() { return none }
    spec known = stuck
    stuck.add(wrong, found)
    proof learning_the_truth(known, stuck, wanted, found)
  }
}

// Writes an entry's row, and returns it with any cells that came out wrong.
fn write_entry(row: u32, wanted: Bits, entry: Entry) -> Bits {
  proved require codec.decode(wanted) == entry
  claim before Cells.write(target, sent) { target == row and may_write(row, sent, entry) }
  claim only_touches(row)
  claim if result == wanted { last Cells.read(row) returned held and held == wanted }
  claim differs_where_stuck(result, wanted, row)

  Steered { held, aim } = steer(row, wanted, entry)

  // Only three pointers at one cell can bar every step to an entry. The row may well hold it, so it
  // mustn't be retired for that.
  if aim == wanted and held != wanted { write_and_read(row, wanted) } else { aim }
}

// Overwrites a row so that it holds no entry. If its working cells can't do that, this returns the
// entry that's frozen there.
pub fn erase(row: u32, pattern: Bits) -> Entry? {
  claim before Cells.write(target, sent) { target == row and may_write(row, sent, none) }
  claim only_touches(row)
  claim last Cells.read(row) returned held and codec.decode(held) == result
  claim if pattern == retired_mark { is_retired(row) }

  // One working masked cell is enough.
  var found = steer(row, pattern, none).held, working = bits.zeros
  for cell in 0..bits.cells_per_row {
    if codec.decode(found) is none { return none }
    flipped = steer(row, found.xor(bits.only(cell)), none).held
    working = working.union(flipped.xor(found))
    found = flipped
  }

  // Failing that, a pointer may reach one. If no pointer can spoil the check alone, nor can
  // several.
  start = found
  for change in pointers.changes(working) {
    invariant last Cells.read(row) returned held and held == found

    if codec.decode(found) is none { return none }
    found = steer(row, start.xor(change), none).held
  }

  codec.decode(found)
}

// What a retired row is overwritten with. These digits of pi are unlike a blank row or real data.
pub const retired_mark: Bits = Bits {
  words: [
    0x243f_6a88_85a3_08d3, 0x1319_8a2e_0370_7344, 0xa409_3822_299f_31d0, 0x082e_fa98_ec4e_6c89,
  ],
}

pub fn is_marked_retired(held: Bits) -> Bool {
  shows(retired_mark, held) and codec.decode(held) is none
}

// A marked row has stuck cells, so a quarter of its mark may be wrong. So may one more cell,
// which is held back if the worn mark would pass for an entry.
const most_wrong = bits.cells_per_row / 4 + 1

fn shows(mark: Bits, held: Bits) -> Bool { held.xor(mark).count() <= most_wrong }

// The row was last seen with the mark, or it was given the mark and is too worn to show it.
pub spec fn is_retired(row: u32) -> Bool {
  (last Cells.read(row) returned held and is_marked_retired(held))
    or any steer(target, wanted, _) returned left {
      target == row and wanted == retired_mark and not is_marked_retired(left.held)
    }
}

// What's left in a spare that `survey` has tested, so that it isn't worn by a test at each restart.
const free_mark: Bits = retired_mark.inverted()

pub type Finding = holds(Entry) | free | retired

// Works out what has become of a spare. If it `may_be_dead`, even a blank one is tested, since a
// retired row whose cells are all stuck at 0 looks the same.
pub fn survey(row: u32, may_be_dead: Bool) -> Finding {
  claim before Cells.write(target, sent) { target == row and may_write(row, sent, none) }
  claim only_touches(row)
  claim last Cells.read(row) returned left
    and codec.decode(left) == if result is :holds(entry) { some(entry) } else { none }
  claim if result == :retired { is_retired(row) }

  held = Cells.read(row)
  if codec.decode(held) is some(entry) { return :holds(entry) }
  if is_marked_retired(held) { return :retired }
  if shows(free_mark, held) or (held.is_empty() and not may_be_dead) { return :free }

  // A row that could show the mark, and didn't, was never retired. The test also erases a damaged
  // entry, which one more failure could otherwise bring back.
  unlike = held.xor(retired_mark)
  is_usable = unlike.without(turn_over(row, unlike, none)).count() <= most_wrong
  if erase(row, if is_usable { free_mark } else { retired_mark }) is some(frozen) {
    return :holds(frozen)
  }

  if is_usable { :free } else { :retired }
}

// Undoes a failed `put`, and returns whether the row holds its old entry again. That can only go
// wrong if a cell has failed since the row held `before`.
pub fn restore(row: u32, before: Bits, entry: Entry) -> Bool {
  claim before Cells.write(target, sent) { target == row and may_write(row, sent, entry) }
  claim only_touches(row)
  claim if result and codec.decode(before) == entry {
    last Cells.read(row) returned held and codec.decode(held) == entry
  }

  claim result or cannot_hold(row, entry)

  steer(row, before, entry).held == before or put(row, entry) is not none
}

// Finds every stuck cell, by turning each one over and back. A cell that wears out on the way
// over leaves the row changed. One that wears out on the way back can't be seen yet.
pub fn probe(row: u32, held: Bits) -> Stuck {
  claim before Cells.write(target, sent) {
    target == row
      and last Cells.read(row) returned now
      and is_safe_step(now, sent, codec.decode(held))
  }

  claim only_touches(row)

  // The cells that are like the retired mark go over first and come back last, so that the row is
  // never more like it than it was. One that's held back the first time is asked again.
  entry = codec.decode(held)
  var turned = steer(row, free_mark, entry).held.xor(held)
  for _ in 0..2 {
    turned = turned.union(turn_over(row, turned.inverted(), entry))
  }

  restored = steer(row, held, entry).held

  var stuck = Stuck.new()
  stuck.add(turned.inverted().union(restored.xor(held)), restored)
  stuck
}

// Turns these cells over and back, and returns those that turned. A cut mustn't leave a good row
// showing the retired mark, so each batch only goes halfway to that.
fn turn_over(row: u32, cells: Bits, goal: Entry?) -> Bits {
  claim before Cells.write(target, sent) {
    target == row and last Cells.read(row) returned held and is_safe_step(held, sent, goal)
  }

  claim only_touches(row)

  var untried = cells, turned = bits.zeros, held = Cells.read(row)
  while not untried.is_empty() {
    var batch = bits.zeros
    for _ in 0..max((held.xor(retired_mark).count() - most_wrong) / 2, 1) {
      cell = untried.first() else break
      untried.flip(cell)
      batch.flip(cell)
    }

    turned = turned.union(steer(row, held.xor(batch), goal).held.xor(held))
    held = steer(row, held, goal).held
  }

  turned
}
