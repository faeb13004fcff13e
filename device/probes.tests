import ../helpers { chip_with, stuck_at }
import ../plain

// With cells 0, 4, 16 and 20 stuck, the row would pass for another entry if it were turned over.
test "a probe doesn't take a cell that was held back for a stuck one" (entry: Entry) {
  held = plain.row_for(entry, bits.zeros)
  stuck = stuck_at(Bits { words: [0x11_0011, 0, 0, 0] }, held)
  with Cells = chip_with(stuck) {
    Cells.write(0, held)
    expect probe(0, held) == stuck and Cells.read(0) == held
  }
}
