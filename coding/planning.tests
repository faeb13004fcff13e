import ../plain

test "a row that's near an entry has one of the differences in its flaw" (
  entry: Entry,
  choice: Bits,
) {
  whole = plain.row_for(entry, choice)
  for cell in 0..256 {
    for other in [cell, (cell + 16) % 256] {
      changes = bits.only(cell).union(bits.only(other))
      torn = whole.xor(changes)
      if decode(torn) is none { expect not flaw(torn).intersection(changes).is_empty() }
    }
  }
}

test "one changed cell leaves most of a row out of its flaw" (entry: Entry) {
  whole = plain.row_for(entry, bits.zeros)
  for cell in 0..229 { expect flaw(whole.xor(bits.only(cell))).count() <= 64 }
}
