// Why the XOR of two masks is another, although they're looked up in tables.

part of masks

// The build tests this `where` on each of the tables, so proofs can rely on it.
type LinearTable<n> { masks: [Bits; n] }
  where every a in 0..n {
    every b in 0..n { masks[a ^ b] == masks[a].xor(masks[b]) }
  }

const low_table = LinearTable<64> { masks: low_masks }
const middle_table = LinearTable<64> { masks: middle_masks }
const high_table = LinearTable<32> { masks: high_masks }

proof fn tables_are_linear(a: u64, b: u64) {
  require a < 64, b < 64
  claim low_masks[a ^ b] == low_masks[a].xor(low_masks[b])
  claim middle_masks[a ^ b] == middle_masks[a].xor(middle_masks[b])
  claim if a < 32 and b < 32 { high_masks[a ^ b] == high_masks[a].xor(high_masks[b]) }

  prove low_table.masks == low_masks and middle_table.masks == middle_masks
  prove high_table.masks == high_masks
}

proof fn tables_spell_selectors(a: u64) {
  require a < 64
  claim low_masks[a].words[3] >> 20 == a
  claim middle_masks[a].words[3] >> 20 == a << 6
  claim if a < 32 { high_masks[a].words[3] >> 20 == a << 12 }
}

proof fn xors_regroup(a: Bits, b: Bits, c: Bits, x: Bits, y: Bits, z: Bits) {
  claim a.xor(x).xor(b.xor(y)).xor(c.xor(z)) == a.xor(b).xor(c).xor(x.xor(y).xor(z))
}

pub proof fn naming_is_linear(a: Bits, b: Bits) {
  claim named_by(a.xor(b)) == named_by(a).xor(named_by(b))

  (x, y, z) = (a.words[3] >> 20, b.words[3] >> 20, a.xor(b).words[3] >> 20)
  (low_x, middle_x, high_x) = (x & 63, (x >> 6) & 63, (x >> 12) & 31)
  (low_y, middle_y, high_y) = (y & 63, (y >> 6) & 63, (y >> 12) & 31)
  prove z & 63 == low_x ^ low_y
  prove (z >> 6) & 63 == middle_x ^ middle_y
  prove (z >> 12) & 31 == high_x ^ high_y
  prove low_masks[z & 63] == low_masks[low_x].xor(low_masks[low_y]) by {
    tables_are_linear(low_x, low_y)
  }

  prove middle_masks[(z >> 6) & 63] == middle_masks[middle_x].xor(middle_masks[middle_y]) by {
    tables_are_linear(middle_x, middle_y)
  }

  prove high_masks[(z >> 12) & 31] == high_masks[high_x].xor(high_masks[high_y]) by {
    tables_are_linear(high_x, high_y)
  }

  xors_regroup(
    low_masks[low_x],
    middle_masks[middle_x],
    high_masks[high_x],
    low_masks[low_y],
    middle_masks[middle_y],
    high_masks[high_y],
  )
}

pub proof fn names_a_mask(row: Bits) {
  claim named_by(row).words[3] >> 20 == (row.words[3] >> 20) & 0x1_ffff
  claim is_mask(named_by(row))

  selector = row.words[3] >> 20
  tables_spell_selectors(selector & 63)
  tables_spell_selectors((selector >> 6) & 63)
  tables_spell_selectors((selector >> 12) & 31)
}

pub proof fn masks_combine(a: Bits, b: Bits) {
  claim if is_mask(a) and is_mask(b) { is_mask(a.xor(b)) }

  naming_is_linear(a, b)
}

// Masking leaves the pointer cells alone.
pub proof fn masks_are_covered(mask: Bits) {
  require is_mask(mask)
  claim covered(mask) == mask

  names_a_mask(mask)
}

pub proof fn only_the_selector_matters(a: Bits, b: Bits) {
  require selector_of(a) == selector_of(b)
  claim named_by(a) == named_by(b)
}

pub spec fn selector_of(row: Bits) -> u64 { (row.words[3] >> 20) & 0x1_ffff }

proof fn masking_again(row: Bits, plain: Bits, mask: Bits) {
  require is_masked(row, plain), is_mask(mask)
  claim is_masked(row.xor(mask), plain)

  masks_combine(row.xor(plain), mask)
  prove row.xor(mask).xor(plain) == row.xor(plain).xor(mask)
}
