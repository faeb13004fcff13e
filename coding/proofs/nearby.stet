// Why a search of the masks near a solution is as good as a search of them all.

part of masks

pub proof fn toggling_stays_masked(
  solution: Solution,
  plain: Bits,
  from: Bits,
  to: Bits,
  count: Int,
  limit: Int,
) {
  require 0 <= count <= selector_size, solution.leads(from, to, count, limit)
  require is_masked(from, plain), every toggle in solution.toggles { is_mask(toggle) }
  decreases count
  claim is_masked(to, plain)

  if count == 0 or limit <= 0 { return }
  if solution.leads(from, to, count - 1, limit) {
    toggling_stays_masked(solution, plain, from, to, count - 1, limit)
  } else {
    toggle = solution.toggles[count - 1]
    masking_again(from, plain, toggle)
    toggling_stays_masked(solution, plain, from.xor(toggle), to, count - 1, limit - 1)
  }
}

proof fn toggling_first(solution: Solution, from: Bits, toggle: Int, count: Int, limit: Int) {
  spec next = from.xor(solution.toggles[toggle])

  require 0 <= toggle < count <= selector_size, limit >= 1
  decreases count

  claim every to: Bits {
    if solution.leads(next, to, toggle, limit - 1) { solution.leads(from, to, count, limit) }
  }

  if toggle < count - 1 { toggling_first(solution, from, toggle, count - 1, limit) }
}

// Toggles a row until it agrees with `goal` at the first `count` pivots.
pub spec fn Solution.steered(self, from: Bits, goal: Bits, count: Int) -> Bits {
  require 0 <= count <= selector_size
  decreases count

  if count == 0 { return from }
  cell = @pivots[count - 1]
  if from.holds(cell) == goal.holds(cell) { return @steered(from, goal, count - 1) }
  @steered(from.xor(@toggles[count - 1]), goal, count - 1)
}

// It takes one toggle for each pivot at which the rows differ, and all of those are in `wrong`.
proof fn steering_arrives(
  solution: Solution,
  from: Bits,
  goal: Bits,
  count: Int,
  wrong: Bits,
  limit: Int,
) {
  spec pivots = solution.pivots
  spec end = solution.steered(from, goal, count)

  require 0 <= count <= solution.rank, wrong.count() <= limit
  require are_pivots(pivots, solution.toggles, solution.rank, selector_size)
  require every index in 0..solution.rank {
    from.holds(pivots[index]) == goal.holds(pivots[index])
      or (index < count and wrong.holds(pivots[index]))
  }

  decreases count

  claim solution.leads(from, end, count, limit)
  claim every index in 0..solution.rank { end.holds(pivots[index]) == goal.holds(pivots[index]) }

  if count == 0 { return }
  (cell, toggle) = (pivots[count - 1], solution.toggles[count - 1])
  if from.holds(cell) == goal.holds(cell) {
    steering_arrives(solution, from, goal, count - 1, wrong, limit)
  } else {
    (next, rest) = (from.xor(toggle), wrong.xor(bits.single(cell)))
    bits.flipping_counts(wrong, cell)
    prove toggle.holds(cell) and wrong.holds(cell)
    prove every index in 0..solution.rank {
      next.holds(pivots[index]) == goal.holds(pivots[index])
        or (index < count - 1 and rest.holds(pivots[index]))
    } by {
      bits.xor_at(from, toggle, pivots[index])
      bits.xor_at(wrong, bits.single(cell), pivots[index])
      bits.single_at(cell, pivots[index])
    }

    steering_arrives(solution, next, goal, count - 1, rest, limit - 1)
  }
}

proof fn same_conflicts(a: Bits, b: Bits, stuck: Stuck) {
  require misses(a.xor(b), stuck.cells)
  claim stuck.conflicts(a) == stuck.conflicts(b)
}

proof fn pivots_decide_conflicts(solution: Solution, plain: Bits, stuck: Stuck, a: Bits, b: Bits) {
  require pivots_decide(stuck.cells, solution.pivots, solution.rank, selector_size),
    is_masked(a, plain),
    is_masked(b, plain)
  require every index in 0..solution.rank {
    a.holds(solution.pivots[index]) == b.holds(solution.pivots[index])
  }

  claim stuck.conflicts(a) == stuck.conflicts(b)

  prove is_mask(a.xor(b)) by {
    masks_combine(a.xor(plain), b.xor(plain))
    prove a.xor(plain).xor(b.xor(plain)) == a.xor(b)
  }

  prove misses_pivots(a.xor(b), solution.pivots, solution.rank, selector_size) by {
    bits.xor_by_cell(a, b)
  }

  same_conflicts(a, b, stuck)
}

// For any mask with few conflicts, there's one with the same conflicts that's as few toggles away.
pub proof fn nothing_is_overlooked(
  solution: Solution,
  plain: Bits,
  stuck: Stuck,
  goal: Bits,
  limit: Int,
) {
  spec near = solution.steered(solution.row, goal, solution.rank)
  spec wrong = covered(stuck.conflicts(goal))

  require solution.solves(plain, stuck), is_masked(goal, plain), wrong.count() <= limit

  claim solution.leads(solution.row, near, solution.rank, limit)
  claim stuck.conflicts(near) == stuck.conflicts(goal)

  pivots = solution.pivots
  prove every index in 0..solution.rank {
    solution.row.holds(pivots[index]) == goal.holds(pivots[index]) or wrong.holds(pivots[index])
  } by {
    masks_are_covered(solution.toggles[index])
    bits.intersection_at(solution.toggles[index], masked_cells, pivots[index])
    bits.intersection_at(stuck.conflicts(goal), masked_cells, pivots[index])
    bits.conflict_at(stuck, goal, pivots[index])
  }

  steering_arrives(solution, solution.row, goal, solution.rank, wrong, limit)
  toggling_stays_masked(solution, plain, solution.row, near, solution.rank, limit)
  pivots_decide_conflicts(solution, plain, stuck, near, goal)
}
