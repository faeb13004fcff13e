// Tests which of a row's cells still work, by turning them over and back.

import ../bits { Bits, Stuck }
import ../cells { Cells }
import ../codec { Entry }
import ../terms/cutting { is_safe_step, may_write }
import ./marks { free_mark, is_marked_retired, is_retired, most_wrong, retired_mark, shows }
import ./rows { erase }
import ./steps { only_touches, steer }

pub type Finding = holds(Entry) | free | retired

// Works out what has become of a spare. If it `may_be_dead`, even a blank one is tested, since a
// retired row whose cells are all stuck at 0 looks the same.
pub fn survey(row: u32, may_be_dead: Bool) -> Finding {
  claim before Cells.write(target, sent) { target == row and may_write(row, sent, none) }
  claim only_touches(row)
  claim last Cells.read(row) returned left
    and codec.decode(left) == if result is :holds(entry) { some(entry) } else { none }
  claim if result == :retired { is_retired(row) }

  held = Cells.read(row)
  if codec.decode(held) is some(entry) { return :holds(entry) }
  if is_marked_retired(held) { return :retired }
  if shows(free_mark, held) or (held.is_empty() and not may_be_dead) { return :free }

  // A row that could show the mark, and doesn't, was never retired. Any other may have been.
  is_free = could_show_retired_mark(row, held)

  // This also erases a damaged entry, which one more failure could otherwise bring back.
  if erase(row, if is_free { free_mark } else { retired_mark }) is some(frozen) {
    return :holds(frozen)
  }

  if is_free { :free } else { :retired }
}

// Finds that out without writing the mark, by testing the cells that would have to change.
fn could_show_retired_mark(row: u32, held: Bits) -> Bool {
  try_turning(row, held.xor(retired_mark), none).count() <= most_wrong
}

// Finds every stuck cell, by turning each one over and back. A cell that wears out on the way
// over leaves the row changed. One that wears out on the way back can't be seen yet.
pub fn probe(row: u32, held: Bits) -> Stuck {
  claim before Cells.write(target, sent) {
    target == row
      and last Cells.read(row) returned now
      and is_safe_step(now, sent, codec.decode(held))
  }

  claim only_touches(row)

  // The cells that are like the retired mark go over first and come back last, so that the row is
  // never more like it than it was.
  entry = codec.decode(held)
  turned_first = steer(row, free_mark, entry).held.xor(held)

  // Then the others go over and back. One that doesn't may only have been held back, because it
  // would have completed another entry. So those are asked again, now that the rest are back.
  suspects = try_turning(row, turned_first.inverted(), entry)
  confirmed = try_turning(row, suspects, entry)
  restored = steer(row, held, entry).held

  var stuck = Stuck.new()
  stuck.add(confirmed.union(restored.xor(held)), restored)
  stuck
}

// Turns these cells over and back, and returns those that didn't turn. A cut mustn't leave a good
// row showing the retired mark, so each batch only goes halfway to that.
fn try_turning(row: u32, cells: Bits, goal: Entry?) -> Bits {
  claim before Cells.write(target, sent) {
    target == row and last Cells.read(row) returned held and is_safe_step(held, sent, goal)
  }

  claim only_touches(row)

  var untried = cells, turned = bits.zeros, held = Cells.read(row)
  while not untried.is_empty() {
    var batch = bits.zeros
    for _ in 0..max((held.xor(retired_mark).count() - most_wrong) / 2, 1) {
      cell = untried.first() else break
      untried.flip(cell)
      batch.flip(cell)
    }

    turned = turned.union(steer(row, held.xor(batch), goal).held.xor(held))
    held = steer(row, held, goal).held
  }

  cells.without(turned)
}
