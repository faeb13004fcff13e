// Stores an entry in one row, around the stuck cells that it finds there, or erases it.

part proofs/rows

import ../bits { Bits, Stuck }
import ../cells { Cells }
import ../codec { Entry }
import ../coding/pointers { pointer_count }
import ../terms/cutting { may_write }
import ./marks { is_retired, retired_mark }
import ./steps {
  Steered, differs_where_stuck, explains, is_explained, only_touches, steer, write_and_read,
}

// Whichever cells are really stuck, no encoding of the entry fits the row with fewer pointers.
pub spec fn needs(pointers: Int, row: u32, entry: Entry) -> Bool {
  every truth: Stuck {
    if explains(truth, row) { takes_at_least(pointers, entry, truth) }
  }
}

// It would take more pointers than a row has.
pub spec fn cannot_hold(row: u32, entry: Entry) -> Bool { needs(pointer_count + 1, row, entry) }

// Stores an entry, and returns what the row now holds. If the row can't hold it, this returns none,
// and may have left anything there.
//
// It starts with no list of stuck cells. Each read-back adds those that came out wrong, and a cell
// that never does needs no attention. What no mask fits for some cells, none fits for all of them,
// so knowing only some never wastes a pointer or a row.
pub fn put(row: u32, entry: Entry) -> Bits? {
  claim before Cells.write(target, sent) { target == row and may_write(row, sent, entry) }
  claim only_touches(row)
  claim if result is some(held) { last Cells.read(row) returned found and found == held }
  claim if result is some(held) { codec.decode(held) == entry }
  claim if result is some(held) {
    needs(codec.pointers_spent(held), row, entry)
  } else {
    cannot_hold(row, entry)
  }

  claim terminates

  var stuck = Stuck.new()
  loop {
    invariant every truth: Stuck {
      if explains(truth, row) { is_part_of(stuck, truth) }
    }

    // Each pass finds another stuck cell.
    decreases stuck.room_left()

    proof knowing_less_costs_nothing(entry, stuck)
    wanted = try codec.encode(entry, stuck)
    wrong = write_entry(row, wanted, entry)
    if wrong.is_empty() { return wanted }

    // If only cells that we'd allowed for are wrong, they're changing by themselves.
    found = wanted.xor(wrong)
    proof differences_tell_all(wanted)
    proof stuck_cells_stay_stuck(entry, stuck, wanted, found)
    if wrong.without(stuck.cells).is_empty() { return none }
    spec known = stuck
    stuck.add(wrong, found)
    proof learning_the_truth(known, stuck, wanted, found)
  }
}

// Writes an entry's row, and returns the cells that came out wrong. If there are any, it may have
// left others unwritten too.
fn write_entry(row: u32, wanted: Bits, entry: Entry) -> Bits {
  proved require codec.decode(wanted) == entry
  claim before Cells.write(target, sent) { target == row and may_write(row, sent, entry) }
  claim only_touches(row)
  claim if result.is_empty() { last Cells.read(row) returned held and held == wanted }
  claim differs_where_stuck(wanted.xor(result), wanted, row)

  proof differences_tell_all(wanted)
  Steered { held, aim } = steer(row, wanted, entry)
  if aim != wanted or held == wanted { return aim.xor(wanted) }

  // No cell came out wrong, but there's no safe step left, which takes three pointers at one cell.
  // The row may well hold the entry, and mustn't be retired for that, so the last step is forced.
  write_and_read(row, wanted).xor(wanted)
}

// Undoes a failed `put`, and returns whether the row holds its old entry again. That can only go
// wrong if a cell has failed since the row held `before`.
pub fn restore(row: u32, before: Bits, entry: Entry) -> Bool {
  claim before Cells.write(target, sent) { target == row and may_write(row, sent, entry) }
  claim only_touches(row)
  claim if result and codec.decode(before) == entry {
    last Cells.read(row) returned held and codec.decode(held) == entry
  }

  claim result or cannot_hold(row, entry)

  steer(row, before, entry).held == before or put(row, entry) is not none
}

// Overwrites a row so that it holds no entry. If its working cells can't do that, this returns the
// entry that's frozen there.
pub fn erase(row: u32, pattern: Bits) -> Entry? {
  claim before Cells.write(target, sent) { target == row and may_write(row, sent, none) }
  claim only_touches(row)
  claim last Cells.read(row) returned held and codec.decode(held) == result
  claim if pattern == retired_mark { is_retired(row) }

  // One working masked cell is enough.
  var found = steer(row, pattern, none).held, working = bits.zeros
  for cell in 0..bits.cells_per_row {
    if codec.decode(found) is none { return none }
    flipped = steer(row, found.xor(bits.only(cell)), none).held
    working = working.union(flipped.xor(found))
    found = flipped
  }

  // Failing that, a pointer may reach one. If no pointer can spoil the check alone, nor can
  // several.
  start = found
  for change in pointers.changes(working) {
    invariant last Cells.read(row) returned held and held == found

    if codec.decode(found) is none { return none }
    found = steer(row, start.xor(change), none).held
  }

  codec.decode(found)
}
