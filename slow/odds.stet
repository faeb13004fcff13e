// Counts the false readings in eight million cuts. It takes a minute or two, and the gate doesn't
// run it:
//
//     stet build slow/odds.stet -o tmp/odds && tmp/odds

import ../test/logs { check_odds }

fn main() { check_odds(cuts_of_each_kind: 2_000_000) }
