// Writes to one row at a time, and believes only what it reads back.

import ../bits { Bits, Stuck }
import ../cells { Cells }
import ../codec { Entry }

// Stores an entry, and returns what the row now holds. If the row can't hold it, this returns none,
// and may have left anything there.
//
// It starts with no list of stuck cells. Each read-back adds those that came out wrong, and a cell
// that never does needs no attention. What no mask fits for some cells, none fits for all of them,
// so knowing only some never wastes a pointer or a row.
pub fn put(row: u32, entry: Entry) -> Bits? {
  var stuck = Stuck.new()
  loop {
    wanted = try codec.encode(entry, stuck)
    Cells.write(row, wanted)
    found = Cells.read(row)
    if found == wanted { return found }

    // If only cells that we'd allowed for are wrong, they're changing by themselves.
    wrong = found.xor(wanted)
    if wrong.without(stuck.cells).is_empty() { return none }
    stuck.add(wrong, found)
  }
}
