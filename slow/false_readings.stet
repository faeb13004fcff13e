// Checks that eight million cut appends, and as many cut discards, leave no false reading. It takes
// a few minutes, and the gate doesn't run it:
//
//     stet build slow/false_readings.stet -o tmp/false_readings && tmp/false_readings

import ../test/false_readings { Call, expect_no_false_readings }

fn main() {
  for call in Call.all { expect_no_false_readings(call, cuts_of_each_kind: 2_000_000) }
}
