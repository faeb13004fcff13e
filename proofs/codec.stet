// Why an encoded row decodes to its entry, and agrees with the stuck cells.

part of codec

// A plain row has no mask and no pointers.
spec fn is_plain(row: Bits) -> Bool { row.words[3] < 1 << 20 }

// Whether a row gives this plain one, once its pointers and its mask are undone.
spec fn stands_for(row: Bits, plain: Bits) -> Bool {
  opaque
  repaired = row.xor(pointers.flips(row))
  masks.covered(repaired.xor(masks.named_by(repaired))) == plain
}

proof fn decoding_unpacks(row: Bits, plain: Bits) {
  require stands_for(row, plain)
  claim decode(row) == unpack(plain)

  repaired = row.xor(pointers.flips(row))
  unpacking_ignores_pointers(repaired.xor(masks.named_by(repaired)))
  unfold stands_for(row, plain)
}

proof fn unpacking_ignores_pointers(row: Bits) { claim unpack(row) == unpack(masks.covered(row)) }

proof fn plain_reads_as_itself(plain: Bits) {
  require is_plain(plain)
  claim stands_for(plain, plain)

  prove pointers.flips(plain) == bits.zeros by {
    pointers.only_pointer_cells_matter(plain, bits.zeros)
  }

  masks.only_the_selector_matters(plain, bits.zeros)
  unfold stands_for(plain, plain)
}

// A masked row still reads back if some of its cells are flipped, and pointers are aimed at those.
proof fn reads_back(plain: Bits, idle: Bits, masked: Bits, wrong: Bits, aimed: Bits) {
  require is_plain(plain), masks.is_masked(masked, plain.xor(pointers.flips(idle)))
  require masks.covered(aimed).is_empty(), masks.covered(wrong) == wrong
  require pointers.addressed(aimed) == pointers.addressed(idle).xor(wrong)
  claim stands_for(masked.xor(wrong).union(aimed), plain)
  claim masks.covered(masked) == masked

  row = masked.xor(wrong).union(aimed)
  mask = masked.xor(plain.xor(pointers.flips(idle)))
  prove masks.is_mask(mask)
  prove masks.named_by(mask) == mask
  masks.masks_are_covered(mask)
  flips_cancel(plain, pointers.addressed(idle), masked, wrong, aimed)
  pointers.only_pointer_cells_matter(row, aimed)
  masks.only_the_selector_matters(row.xor(pointers.flips(row)), mask)
  unfold stands_for(row, plain)
}

proof fn flips_cancel(plain: Bits, forced: Bits, masked: Bits, wrong: Bits, aimed: Bits) {
  spec mask = masked.xor(plain.xor(masks.covered(forced)))
  spec row = masked.xor(wrong).union(aimed)
  spec repaired = row.xor(masks.covered(forced.xor(wrong)))

  require is_plain(plain), masks.covered(mask) == mask
  require masks.covered(aimed).is_empty(), masks.covered(wrong) == wrong

  claim masks.covered(masked) == masked
  claim row.without(masks.masked_cells) == aimed.without(masks.masked_cells)
  claim masks.selector_of(repaired) == masks.selector_of(mask)
  claim masks.covered(repaired.xor(mask)) == plain
}

proof fn patched_row_fits(masked: Bits, aimed: Bits, stuck: Stuck) {
  spec row = masked.xor(masks.covered(stuck.conflicts(masked))).union(aimed)

  require masks.covered(masked) == masked, masks.covered(aimed).is_empty()
  require stuck.conflicts(aimed).without(masks.masked_cells).is_empty()

  claim stuck.conflicts(row).is_empty()

  prove masks.covered(aimed) == bits.zeros
  prove stuck.conflicts(aimed).without(masks.masked_cells) == bits.zeros
  prove every at in 0..4 { stuck.conflicts(row).words[at] == 0 } by {
    patched_word_fits(
      masked.words[at],
      aimed.words[at],
      stuck.cells.words[at],
      stuck.values.words[at],
      masks.masked_cells.words[at],
    )
    cases at
  }
}

proof fn patched_word_fits(masked: u64, aimed: u64, cells: u64, values: u64, covered: u64) {
  require masked & covered == masked, aimed & covered == 0, (aimed ^ values) & cells & ~covered == 0
  claim (((masked ^ ((masked ^ values) & cells & covered)) | aimed) ^ values) & cells == 0
}

proof fn patched_row_reads_back(plain: Bits, masked: Bits, idle: Bits, stuck: Stuck, budget: Int) {
  require is_plain(plain), masks.covered(idle).is_empty()
  require masks.is_masked(masked, plain.xor(pointers.flips(idle)))
  claim if patch(masked, idle, stuck, budget) is some(row) {
    stands_for(row, plain) and stuck.conflicts(row).is_empty()
  }

  wrong = masks.covered(stuck.conflicts(masked))
  if pointers.aim(idle, wrong, stuck) is some(aimed) {
    reads_back(plain, idle, masked, wrong, aimed)
    patched_row_fits(masked, aimed, stuck)
  }
}

proof fn nearby_rows_read_back(plain: Bits, solution: Solution, idle: Bits, stuck: Stuck) {
  require is_plain(plain), masks.covered(idle).is_empty()
  require masks.is_masked(solution.row, plain.xor(pointers.flips(idle)))
  require every toggle in solution.toggles { masks.is_mask(toggle) }
  claim every budget in 1..4 {
    every masked: Bits {
      if solution.leads(solution.row, masked, solution.rank, budget)
          and patch(masked, idle, stuck, budget) is some(row) {
        stands_for(row, plain) and stuck.conflicts(row).is_empty()
      }
    }
  } by {
    masks.toggling_stays_masked(
      solution,
      plain.xor(pointers.flips(idle)),
      solution.row,
      masked,
      solution.rank,
      budget,
    )
    patched_row_reads_back(plain, masked, idle, stuck, budget)
  }
}
