// Why an encoded row decodes to its entry, and agrees with the stuck cells.

part of codec

// A plain row has no mask and no pointers.
spec fn is_plain(row: Bits) -> Bool { row.words[3] < 1 << 20 }

// Whether a row gives this plain one, once its pointers and its mask are undone.
spec fn stands_for(row: Bits, plain: Bits) -> Bool {
  opaque
  repaired = row.xor(pointers.flips(row))
  masks.covered(repaired.xor(masks.named_by(repaired))) == plain
}

spec fn is_disguise(row: Bits, plain: Bits, stuck: Stuck) -> Bool {
  opaque
  stands_for(row, plain) and stuck.conflicts(row).is_empty()
}

proof fn encodings_are_disguises(entry: Entry, stuck: Stuck) {
  claim every row: Bits {
    is_encoding(row, entry, stuck) == is_disguise(row, pack(entry), stuck)
  } by {
    decoding_unpacks(row, entry)
  }
}

proof fn decoding_unpacks(row: Bits, entry: Entry) {
  claim (decode(row) == entry) == stands_for(row, pack(entry))

  repaired = row.xor(pointers.flips(row))
  unmasked = repaired.xor(masks.named_by(repaired))
  unpacking_ignores_pointers(unmasked)
  masks.names_a_mask(repaired)
  packing_undoes_unpacking(masks.covered(unmasked))
}

proof fn packing_undoes_unpacking(plain: Bits) {
  require is_plain(plain)
  claim if unpack(plain) is some(entry) { pack(entry) == plain }

  if unpack(plain) is some(entry) {
    [low, middle, high, last] = plain.words
    (slot, second) = (last & 0xffff, (last >> 16) & 0xf)
    prove entry.slot == slot
    prove entry.record.load_le64(0) == low
    prove entry.record.load_le64(8) == middle
    prove entry.record.load_le32(16) == u32.wrap(high)
    prove entry.record.load_le16(20) == u16.wrap(high >> 32)
    second_check_ignores_the_first(
      low,
      middle,
      high,
      u64(u32.wrap(high)) | (u64(u16.wrap(high >> 32)) << 32),
    )
    only_one_check_passes(low ^ middle, high, spread(slot), second)
  }
}

proof fn second_check_ignores_the_first(low: u64, middle: u64, high: u64, other: u64) {
  require (high ^ other) & 0xffff_ffff_ffff == 0
  claim second_check(low, middle, high) == second_check(low, middle, other) by bits
}

proof fn only_one_check_passes(before: u64, high: u64, slot: u64, second: u64) {
  spec bytes = u64(u32.wrap(high)) | (u64(u16.wrap(high >> 32)) << 32)

  require folded(before ^ high ^ slot ^ second) == check_total

  claim high == bytes | ((folded(before ^ bytes ^ slot ^ second) ^ check_total) << 48)

  check = high >> 48
  prove before ^ high ^ slot ^ second == before ^ bytes ^ slot ^ second ^ (check << 48)
  folding_in_a_check(before ^ bytes ^ slot ^ second, check)
}

proof fn its_own_check_passes(before: u64, bytes: u64, slot: u64, second: u64) {
  spec check = folded(before ^ bytes ^ slot ^ second) ^ check_total

  require bytes < 1 << 48

  claim folded(before ^ (bytes | (check << 48)) ^ slot ^ second) == check_total by bits
}

proof fn folding_in_a_check(word: u64, check: u64) {
  require check < 1 << 16
  claim folded(word ^ (check << 48)) ^ folded(word) == check by bits
}

proof fn unpacking_ignores_pointers(row: Bits) { claim unpack(row) == unpack(masks.covered(row)) }

proof fn plain_reads_as_itself(plain: Bits) {
  require is_plain(plain)
  claim stands_for(plain, plain) and pointers.spent(plain) == 0

  prove pointers.flips(plain) == bits.zeros and pointers.spent(plain) == 0
}

// A masked row still reads back if some of its cells are flipped, and pointers are aimed at those.
proof fn reads_back(plain: Bits, idle: Bits, masked: Bits, wrong: Bits, aimed: Bits) {
  require is_plain(plain), masks.is_masked(masked, plain.xor(pointers.flips(idle)))
  require masks.covered(aimed).is_empty(), masks.covered(wrong) == wrong
  require pointers.addressed(aimed) == pointers.addressed(idle).xor(wrong)
  claim stands_for(masked.xor(wrong).union(aimed), plain)
  claim pointers.spent(masked.xor(wrong).union(aimed)) == pointers.spent(aimed)
  claim masks.covered(masked) == masked

  row = masked.xor(wrong).union(aimed)
  mask = masked.xor(plain.xor(pointers.flips(idle)))
  prove masks.is_mask(mask)
  prove masks.named_by(mask) == mask
  masks.masks_are_covered(mask)
  flips_cancel(plain, pointers.addressed(idle), masked, wrong, aimed)
  pointers.only_pointer_cells_matter(row, aimed)
  masks.only_the_selector_matters(row.xor(pointers.flips(row)), mask)
}

proof fn flips_cancel(plain: Bits, forced: Bits, masked: Bits, wrong: Bits, aimed: Bits) {
  spec mask = masked.xor(plain.xor(masks.covered(forced)))
  spec row = masked.xor(wrong).union(aimed)
  spec repaired = row.xor(masks.covered(forced.xor(wrong)))

  require is_plain(plain), masks.covered(mask) == mask
  require masks.covered(aimed).is_empty(), masks.covered(wrong) == wrong

  claim masks.covered(masked) == masked
  claim row.without(masks.masked_cells) == aimed.without(masks.masked_cells)
  claim masks.selector_of(repaired) == masks.selector_of(mask)
  claim masks.covered(repaired.xor(mask)) == plain
}

proof fn patched_row_fits(masked: Bits, aimed: Bits, stuck: Stuck) {
  spec row = masked.xor(masks.covered(stuck.conflicts(masked))).union(aimed)

  require masks.covered(masked) == masked, masks.covered(aimed).is_empty()
  require stuck.conflicts(aimed).without(masks.masked_cells).is_empty()

  claim stuck.conflicts(row).is_empty()

  prove stuck.conflicts(aimed).without(masks.masked_cells) == bits.zeros
  prove every at in 0..4 { stuck.conflicts(row).words[at] == 0 } by {
    patched_word_fits(
      masked.words[at],
      aimed.words[at],
      stuck.cells.words[at],
      stuck.values.words[at],
      masks.masked_cells.words[at],
    )
  }
}

proof fn patched_word_fits(masked: u64, aimed: u64, cells: u64, values: u64, covered: u64) {
  require masked & covered == masked, aimed & covered == 0, (aimed ^ values) & cells & ~covered == 0
  claim (((masked ^ ((masked ^ values) & cells & covered)) | aimed) ^ values) & cells == 0
}

proof fn patched_row_reads_back(plain: Bits, masked: Bits, idle: Bits, stuck: Stuck, budget: Int) {
  require is_plain(plain), masks.covered(idle).is_empty()
  require masks.is_masked(masked, plain.xor(pointers.flips(idle)))
  claim if patch(masked, idle, stuck, budget) is some(row) {
    is_disguise(row, plain, stuck) and pointers.spent(row) <= pointers.spent(idle) + budget
  }

  wrong = masks.covered(stuck.conflicts(masked))
  if pointers.aim(idle, wrong, stuck) is some(aimed) {
    reads_back(plain, idle, masked, wrong, aimed)
    patched_row_fits(masked, aimed, stuck)
  }
}
