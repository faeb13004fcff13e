// Why steering a row comes to an end, and only gives in to cells that are stuck.

part of steps

pub spec fn is_explained(truth: Stuck, wanted: Bits, found: Bits) -> Bool {
  opaque
  found.xor(wanted).without(truth.conflicts(wanted)) == bits.zeros
}

// Cells that really are stuck explain what's read back, so the claims that suppose it aren't empty.
pub proof fn stuck_cells_explain_a_write(truth: Stuck, wanted: Bits) {
  claim is_explained(truth, wanted, wanted.without(truth.cells).union(truth.values))
}

// A step leaves fewer cells to ask, and only gives in to those that are stuck.
proof fn giving_in(wanted: Bits, aim: Bits, held: Bits, sent: Bits, found: Bits) {
  spec next = given_in(aim, sent, found)

  require held.xor(sent).is_within(held.xor(aim)), sent != held

  claim found.xor(next).weight() < held.xor(aim).weight()
  claim every truth: Stuck {
    if is_explained(truth, wanted, aim) and is_explained(truth, sent, found) {
      is_explained(truth, wanted, next)
    }
  } by {
    prove every at in 0..4 {
      next.xor(wanted).without(truth.conflicts(wanted)).words[at] == 0
    }
  }

  prove every at in 0..4 {
    found.xor(next).words[at] + held.xor(sent).words[at] <= held.xor(aim).words[at]
  }

  bits.a_difference_has_weight(held, sent)
}
