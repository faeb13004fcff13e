// Cuts appends and discards at random, and panics if a restart lists a reading that was never
// appended. slow/false_readings.stet makes more cuts.

import random { Rng }
import stuckbits { Store }
import stuckbits/bits { Bits }
import stuckbits/cells { Cells }
import stuckbits/log { ReadingLog }
import stuckbits/simulated { Chip }
import ../bench/log as bench { step_count }

// The four that cancel out in the codec's checks are as bad as a set of cells can be.
type Cut = any_half | first_cells | any_four | four_that_cancel

fn Cut.draw(self, edit rng: Rng) -> Bits {
  var cells = bits.zeros
  match self {
    :any_half => for edit word in cells.words { word = rng.next() }
    :first_cells => for cell in 0..rng.below(256) { cells.flip(cell) }
    :any_four => for _ in 0..4 { cells.flip(rng.below(256)) }
    :four_that_cancel => for cell in [0, 4, 16, 20] { cells.flip(cell) }
  }

  cells
}

pub type Call = append | discard

// The readings are all but the same, as when a ring is lying still.
fn count_false_readings(call: Call, cut: Cut, cuts: Int) -> Int {
  var rng = random.new(Int(cut)), chip = Chip.new(2), passed = 0
  var store = with Cells = edit chip { Store.format(2) }
  var readings = with Cells = edit chip { ReadingLog.open(store, 0, 2) }
  for number in 1..=cuts {
    var torn = copy chip, running = copy store, interrupted = copy readings

    // A record takes up to nine row writes, and a discard writes two.
    torn.cut_power(
      after_writes: rng.below(if call == :append { 9 } else { 18 }),
      cut.draw(edit rng),
    )
    with Cells = edit torn {
      match call {
        :append => _ = interrupted.append(edit running, step_count(number / 7)) catch :no_room {}
        :discard => _ = interrupted.discard_up_to(edit running, number) catch :no_room {}
      }

      restarted = Store.open(2)
      for found in ReadingLog.open(restarted, 0, 2).list_after(restarted, 0) {
        is_real =
          number - 2 <= found.number <= number and found.reading == step_count(found.number / 7)
        passed += Int(not is_real)
      }
    }

    _ = with Cells = edit chip { readings.append(edit store, step_count(number / 7)) }
  }

  Console.print("{call}, {cut}: {passed} false readings in {cuts.with_commas()} cuts")
  passed
}

pub fn expect_no_false_readings(call: Call, cuts_of_each_kind: Int) {
  var passed = 0
  for cut in Cut.all { passed += count_false_readings(call, cut, cuts_of_each_kind) }
  if passed > 0 { panic("a cut passed for a reading") }
}

fn main() {
  expect_no_false_readings(:append, cuts_of_each_kind: 50_000)
  expect_no_false_readings(:discard, cuts_of_each_kind: 5_000)
}
