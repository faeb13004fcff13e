// Fills the largest store and the longest log. The programs in bench/ do that to time them, and
// panic at a wrong answer, so the gate runs them from here.

import ../bench/log
import ../bench/store

fn main() {
  store.measure_all()
  log.measure_all()
}
