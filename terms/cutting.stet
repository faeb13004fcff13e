// The terms in which the package claims what a power cut can leave in a row.
//
// There's one rule, `is_safe_step`, and one exception to it, `is_forced_step`. `may_write` asks for
// one or the other of a real row write. The `goal` in each is the entry that the write may
// complete, or none if it mustn't complete any.

import ../bits { Bits, Cell }
import ../cells { Cells }
import ../codec { Entry, decode }

// Whichever of its cells a cut lets this write change, the row holds the entry that it had, the
// goal or none.
pub spec fn is_safe_step(held: Bits, sent: Bits, goal: Entry?) -> Bool {
  opaque
  every changed: Bits {
    left = decode(held.xor(held.xor(sent).intersection(changed)))
    left is none or left == goal or left == decode(held)
  }
}

// It writes the whole goal at once, to a row that has no safe step toward it.
pub spec fn is_forced_step(held: Bits, sent: Bits, goal: Entry?) -> Bool {
  goal is not none and decode(sent) == goal and is_barred(held, sent, goal)
}

// The write is a safe or a forced step from what was last read from the row. With no goal, it can't
// be forced.
pub spec fn may_write(row: u32, sent: Bits, goal: Entry?) -> Bool {
  last Cells.read(row) returned held
    and (is_safe_step(held, sent, goal) or is_forced_step(held, sent, goal))
}

// Each cell that's left to change would, by itself, complete an entry other than the goal.
pub spec fn is_barred(held: Bits, wanted: Bits, goal: Entry?) -> Bool {
  opaque
  every cell in 0..bits.cells_per_row {
    if held.xor(wanted).holds(cell) { completes_another(held, cell, goal) }
  }
}

pub spec fn completes_another(held: Bits, cell: Cell, goal: Entry?) -> Bool {
  opaque
  left = decode(held.xor(bits.single(cell)))
  left is not none and left != goal and left != decode(held)
}
