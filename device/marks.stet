// The patterns that say what has become of a row that holds no entry.

import ../bits { Bits }
import ../cells { Cells }
import ../codec
import ./steps

// What a retired row is overwritten with. These digits of pi are unlike a blank row or real data.
pub const retired_mark: Bits = Bits {
  words: [
    0x243f_6a88_85a3_08d3, 0x1319_8a2e_0370_7344, 0xa409_3822_299f_31d0, 0x082e_fa98_ec4e_6c89,
  ],
}

// What's left in a spare that `probes.survey` has tested, so that it isn't worn by a test at each
// restart.
pub const free_mark: Bits = retired_mark.inverted()

// A marked row has stuck cells, so a quarter of its mark may be wrong. So may one more cell,
// which is held back if the worn mark would pass for an entry.
pub const most_wrong = bits.cells_per_row / 4 + 1

pub fn is_marked_retired(held: Bits) -> Bool {
  shows(retired_mark, held) and codec.decode(held) is none
}

pub fn shows(mark: Bits, held: Bits) -> Bool { held.xor(mark).count() <= most_wrong }

// The row was last seen with the mark, or it was given the mark and is too worn to show it.
pub spec fn is_retired(row: u32) -> Bool {
  (last Cells.read(row) returned held and is_marked_retired(held))
    or any steps.steer(target, wanted, _) returned left {
      target == row and wanted == retired_mark and not is_marked_retired(left.held)
    }
}
