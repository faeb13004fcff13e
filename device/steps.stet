// Changes one row in steps that are safe to cut, and believes only what it reads back. Every row
// write of the package is made here.

part proofs/steps

import ../bits { Bits, Stuck }
import ../cells { Cells }
import ../codec { Entry }
import ../coding/planning
import ../terms/cutting { is_barred, is_safe_step }

// Writes a row, and returns what it really holds.
pub fn write_and_read(row: u32, wanted: Bits) -> Bits {
  claim Cells.write(row, wanted) called and Cells.write.calls.size == 1
  claim only_touches(row)
  claim after Cells.write(_, _) returned _ {
    last Cells.read(row) returned found and found == result
  }

  Cells.write(row, wanted)
  Cells.read(row)
}

// What a row was left with, and what it would have been if no cell had been held back.
pub data Steered { held: Bits, aim: Bits }

// Brings a row to `wanted` in steps, so that no cut leaves it with an entry other than its own or
// the goal. It asks each cell once, and holds back any that would complete some other entry.
pub fn steer(row: u32, wanted: Bits, goal: Entry?) -> Steered {
  claim before Cells.write(target, sent) {
    target == row and last Cells.read(row) returned held and is_safe_step(held, sent, goal)
  }

  claim only_touches(row)
  claim last Cells.read(row) returned found and found == result.held
  claim result.held == result.aim or is_barred(result.held, result.aim, goal)
  claim differs_where_stuck(result.aim, wanted, row)
  claim terminates

  var held = Cells.read(row), aim = wanted
  while held != aim {
    invariant only_touches(row)
    invariant last Cells.read(row) returned found and found == held
    invariant differs_where_stuck(aim, wanted, row)
    decreases held.xor(aim).weight()

    sent = planning.next_step(held, aim, goal)
    if sent == held { break }

    found = write_and_read(row, sent)
    proof giving_in(wanted, aim, held, sent, found)
    aim = given_in(aim, sent, found)
    held = found
  }

  Steered { held, aim }
}

// The aim, but with each cell that came out wrong left as it was found.
fn given_in(aim: Bits, sent: Bits, found: Bits) -> Bits {
  wrong = found.xor(sent)
  aim.without(wrong).union(found.intersection(wrong))
}

pub spec fn only_touches(row: u32) -> Bool {
  (every Cells.read(target) returned _ { target == row })
    and every Cells.write(target, _) returned _ { target == row }
}

// Each cell of the row that has failed to take a value is stuck at the other one in `truth`.
pub spec fn explains(truth: Stuck, row: u32) -> Bool {
  every write_and_read(target, wanted) returned found {
    target != row or is_explained(truth, wanted, found)
  }
}

pub spec fn differs_where_stuck(found: Bits, wanted: Bits, row: u32) -> Bool {
  every truth: Stuck {
    if explains(truth, row) { is_explained(truth, wanted, found) }
  }
}
