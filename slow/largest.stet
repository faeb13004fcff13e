// Fills the largest store, with as many spares as slots and 30 stuck cells in every row. Every
// write reads each spare, so it takes a minute or two, and the gate doesn't run it:
//
//     stet build slow/largest.stet -o tmp/largest && tmp/largest

import stuckbits/codec
import ../bench/store { measure, print_heading }

fn main() {
  print_heading()
  measure(codec.max_slots, 65_536, 30)
}
