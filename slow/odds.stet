// Counts the false readings in eight million cut appends, and as many cut discards. It takes a few
// minutes, and the gate doesn't run it:
//
//     stet build slow/odds.stet -o tmp/odds && tmp/odds

import ../test/logs { Call, check_odds }

fn main() {
  for call in Call.all { check_odds(call, cuts_of_each_kind: 2_000_000) }
}
