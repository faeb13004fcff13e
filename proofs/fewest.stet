// Why no other row, a rival, spends fewer pointers than the encoder's.
//
// Undoing a rival's pointers leaves a masked row, with no more conflicts than it had pointers. The
// search tries a row with the same conflicts, and can aim pointers at them just as the rival did.

part of codec

// No row can stand for `plain` with fewer pointers than this.
spec fn needs(count: Int, plain: Bits, stuck: Stuck) -> Bool {
  every rival: Bits {
    if is_disguise(rival, plain, stuck) { pointers.spent(rival) >= count }
  }
}

// `extra` is the cells that the rival flips, beyond those of pointers that are stuck in use.
spec fn unpatched(rival: Bits, extra: Bits) -> Bits { masks.covered(rival.xor(extra)) }

proof fn unpatching_leaves_a_mask(
  rival: Bits,
  addressed: Bits,
  forced: Bits,
  mask: Bits,
  plain: Bits,
) {
  require masks.covered(mask) == mask
  require masks.covered(rival.xor(masks.covered(addressed)).xor(mask)) == plain
  claim unpatched(rival, addressed.xor(forced)).xor(plain.xor(masks.covered(forced))) == mask
}

proof fn unpatching_conflicts(rival: Bits, extra: Bits, stuck: Stuck) {
  require stuck.conflicts(rival).is_empty()
  claim masks.covered(stuck.conflicts(unpatched(rival, extra)))
    == extra.intersection(masks.covered(stuck.cells))
  claim pointers.fit(rival, stuck)
}

proof fn search_matches_a_rival(
  rival: Bits,
  plain: Bits,
  solution: Solution,
  stuck: Stuck,
  budget: Int,
) {
  spec idle = pointers.idle(stuck)
  spec extra = pointers.addressed(rival).xor(pointers.addressed(idle))
  spec near = solution.steered(solution.row, unpatched(rival, extra), solution.rank)

  require solution.solves(plain.xor(pointers.flips(idle)), stuck)
  require is_disguise(rival, plain, stuck), pointers.spent(rival) <= pointers.spent(idle) + budget

  claim solution.leads(solution.row, near, solution.rank, budget)
  claim patch(near, idle, stuck, budget) is not none

  repaired = rival.xor(pointers.flips(rival))
  unfold is_disguise(rival, plain, stuck)
  unfold stands_for(rival, plain)
  prove masks.is_masked(unpatched(rival, extra), plain.xor(pointers.flips(idle))) by {
    masks.names_a_mask(repaired)
    unpatching_leaves_a_mask(
      rival,
      pointers.addressed(rival),
      pointers.addressed(idle),
      masks.named_by(repaired),
      plain,
    )
  }

  unpatching_conflicts(rival, extra, stuck)
  pointers.aiming_as_a_rival_does(rival, stuck, masks.covered(stuck.cells))
  masks.nothing_is_overlooked(
    solution,
    plain.xor(pointers.flips(idle)),
    stuck,
    unpatched(rival, extra),
    budget,
  )
}

proof fn nothing_to_patch(masked: Bits, idle: Bits, stuck: Stuck, budget: Int) {
  require masks.covered(masked) == masked, masks.covered(idle).is_empty(), pointers.fit(idle, stuck)
  require budget <= 0, patch(masked, idle, stuck, budget) is not none
  claim budget == 0 and stuck.conflicts(masked.union(idle)).is_empty()

  wrong = masks.covered(stuck.conflicts(masked))
  prove wrong.count() <= budget
  bits.taking_the_first(wrong)
  prove wrong == bits.zeros and masked.xor(wrong) == masked
  patched_row_fits(masked, idle, stuck)
}

proof fn masking_does_its_best(plain: Bits, solution: Solution, stuck: Stuck) {
  spec idle = pointers.idle(stuck)
  spec row = solution.row.union(idle)

  require is_plain(plain), solution.solves(plain.xor(pointers.flips(idle)), stuck)

  claim if stuck.conflicts(row).is_empty() {
    is_disguise(row, plain, stuck) and needs(pointers.spent(row), plain, stuck)
  } else {
    needs(pointers.spent(idle) + 1, plain, stuck)
  }

  reads_back(plain, idle, solution.row, bits.zeros, idle)
  prove every rival: Bits {
    if is_disguise(rival, plain, stuck) and pointers.spent(rival) <= pointers.spent(idle) {
      pointers.spent(rival) == pointers.spent(idle) and stuck.conflicts(row).is_empty()
    }
  } by {
    budget = pointers.spent(rival) - pointers.spent(idle)
    search_matches_a_rival(rival, plain, solution, stuck, budget)
    nothing_to_patch(solution.row, idle, stuck, budget)
  }
}

proof fn repair_does_its_best(plain: Bits, solution: Solution, stuck: Stuck, budget: Int) {
  spec idle = pointers.idle(stuck)
  spec most = pointers.spent(idle) + budget

  require is_plain(plain), solution.solves(plain.xor(pointers.flips(idle)), stuck)
  require 1 <= budget <= pointers.pointer_count

  claim if repair(solution, idle, stuck, budget) is some(row) {
    is_disguise(row, plain, stuck) and pointers.spent(row) <= most
  } else {
    needs(most + 1, plain, stuck)
  }

  prove every masked: Bits {
    if solution.leads(solution.row, masked, solution.rank, budget)
        and patch(masked, idle, stuck, budget) is some(row) {
      is_disguise(row, plain, stuck) and pointers.spent(row) <= most
    }
  } by {
    masks.toggling_stays_masked(
      solution,
      plain.xor(pointers.flips(idle)),
      solution.row,
      masked,
      solution.rank,
      budget,
    )
    patched_row_reads_back(plain, masked, idle, stuck, budget)
  }

  prove every rival: Bits {
    if is_disguise(rival, plain, stuck) and pointers.spent(rival) <= most {
      repair(solution, idle, stuck, budget) is not none
    }
  } by {
    search_matches_a_rival(rival, plain, solution, stuck, budget)
  }
}

proof fn a_fitting_mask_is_a_rival(plain: Bits, mask: Bits, stuck: Stuck) {
  spec masked = plain.xor(mask)
  spec idle = pointers.idle(stuck)

  require is_plain(plain), masks.is_mask(mask), pointers.none_is_frozen(stuck)
  require masks.covered(stuck.conflicts(masked)).is_empty()

  claim is_disguise(masked.union(idle), plain, stuck) and pointers.spent(masked.union(idle)) == 0

  pointers.all_can_rest(stuck)
  prove masked.xor(plain.xor(bits.zeros)) == mask
  prove masks.covered(stuck.conflicts(masked)) == bits.zeros and masked.xor(bits.zeros) == masked
  reads_back(plain, idle, masked, bits.zeros, idle)
  patched_row_fits(masked, idle, stuck)
}
