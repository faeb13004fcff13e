// The row format, written the slow and obvious way. It shares no logic with the codec.

import ./bits { Bits, Stuck }
import ./codec { Entry }

const selector_start = 212
const pointers_start = 229
const generators: List<Bits> = List.filled_by(17, bit => mask_of(1 << bit))
const piece_numbers: List<Int> = List.filled_by(16, n => n).filter(n => n.count_ones() > 1)

fn number_at(row: Bits, start: Int, size: Int) -> Int {
  var number = 0
  for bit in 0..size { number += Int(row.has(start + bit)) << bit }
  number
}

fn put_number(edit row: Bits, start: Int, size: Int, number: Int) {
  for bit in 0..size {
    if row.has(start + bit) != ((number >> bit) % 2 == 1) { row.flip(start + bit) }
  }
}

fn is_odd(number: Int) -> Bool { number.count_ones() % 2 == 1 }

fn mask_of(selector: Int) -> Bits {
  var mask = bits.zeros, power = 1
  for n in 0..229 {
    if is_odd(power & selector) { mask.flip((selector_start + n) % 229) }
    power *= 2
    if power >= 1 << 17 { power ^= 0x3b1a5 }
  }

  mask
}

fn pointer_values(row: Bits) -> List<Int> {
  List.filled_by(3, pointer => number_at(row, pointers_start + 9 * pointer, 9))
}

fn with_pointers_applied(row: Bits) -> Bits {
  var repaired = row
  for value in pointer_values(row) {
    if is_odd(value) and value % 256 < pointers_start { repaired.flip(value % 256) }
  }

  repaired
}

fn check_of(row: Bits) -> Int {
  var check = 0xb7ed
  for turn in [0, 1, 2, 3, 4, 6, 9] { check ^= Int(u16(number_at(row, 192, 16)).rotate_left(turn)) }
  for start in 0..176 by 16 { check ^= number_at(row, start, 16) }
  check ^ number_at(row, 208, 4)
}

fn second_check_of(row: Bits) -> Int {
  var check = 0
  for cell in 0..176 {
    if not row.has(cell) { continue }
    number = piece_numbers[cell / 16]
    for bit in 0..4 { check ^= ((number >> bit) % 2) << ((bit + cell) % 4) }
  }

  check
}

fn unmasked_row(entry: Entry) -> Bits {
  var row = bits.zeros
  for index, byte in entry.record { put_number(edit row, 8 * index, 8, byte) }
  put_number(edit row, 192, 16, entry.slot)
  second_check = second_check_of(row)
  put_number(edit row, 208, 4, second_check)
  check = check_of(row)
  put_number(edit row, 176, 16, check)
  row
}

pub fn pointer_to(address: Int) -> u64 {
  u64(if is_odd(address) { address } else { address + 256 })
}

pub fn pointers_spent(row: Bits) -> Int { pointer_values(row).count(value => is_odd(value)) }

fn without_disguise(row: Bits) -> Bits {
  repaired = with_pointers_applied(row)
  repaired.xor(mask_of(number_at(repaired, selector_start, 17)))
}

pub fn decode(row: Bits) -> Entry? {
  unmasked = without_disguise(row)
  if number_at(unmasked, 176, 16) != check_of(unmasked) { return none }
  if number_at(unmasked, 208, 4) != second_check_of(unmasked) { return none }

  var record = [u8(0); 22]
  for index in 0..22 { record[index] = u8(number_at(unmasked, 8 * index, 8)) }
  Entry { slot: number_at(unmasked, 192, 16), record }
}

// The bits of a row's two checks that are wrong.
fn wrong_checks(row: Bits) -> Int {
  unmasked = without_disguise(row)
  first = number_at(unmasked, 176, 16) ^ check_of(unmasked)
  first | ((number_at(unmasked, 208, 4) ^ second_check_of(unmasked)) << 16)
}

// Some cells, and the bits of the checks that changing them all would turn over.
data Change { cells: Bits, checks: Int }

const cell_changes: List<Change> = List.filled_by(pointers_start, cell => Change {
  cells: bits.only(cell),
  checks: wrong_checks(bits.only(cell)) ^ wrong_checks(bits.zeros),
})

// Cancels all that it can of a change's checks.
fn Change.reduced(self, basis: [Change]) -> Change {
  var rest = self
  for other in basis {
    if (rest.checks ^ other.checks) < rest.checks {
      rest = Change { cells: rest.cells.xor(other.cells), checks: rest.checks ^ other.checks }
    }
  }

  rest
}

// Sets of these cells whose change would leave a row passing for an entry. It solves for them, so
// if any set gives an entry other than the two at the ends, one that it returns does.
pub fn cuts_that_pass(row: Bits, changing: Bits) -> List<Bits> {
  var basis = List<Change>(), unnoticed: List<Bits> = [bits.zeros]
  for change in cell_changes {
    if change.cells.intersection(changing).is_empty() { continue }
    rest = change.reduced(basis)
    if rest.checks == 0 { unnoticed.push(rest.cells) } else { basis.push(rest) }
  }

  // Pointers aren't linear, so it tries every set of their cells.
  var pointer_sets: List<Bits> = [bits.zeros]
  for cell in pointers_start..256 {
    if pointer_sets.size > 1 << 16 { panic("too many of the pointers' cells change at once") }
    if changing.has(cell) {
      pointer_sets.append(pointer_sets.map(set => set.xor(bits.only(cell))))
    }
  }

  pointer_sets.flat_map(cells => {
    mended = Change { cells, checks: wrong_checks(row.xor(cells)) }.reduced(basis)
    if mended.checks == 0 { unnoticed.map(more => mended.cells.xor(more)) } else { [] }
  })
}

// The entry's row under the mask and the pointers that `choice` has.
pub fn row_for(entry: Entry, choice: Bits) -> Bits {
  var row = unmasked_row(entry).xor(mask_of(number_at(choice, selector_start, 17)))
  put_number(edit row, pointers_start, 27, number_at(choice, pointers_start, 27))
  with_pointers_applied(row)
}

// The fewest pointers of any row that holds the entry and agrees with the stuck cells. It tries all
// 131,072 masks, changing one selector bit at a time.
pub fn fewest_pointers(entry: Entry, stuck: Stuck) -> Int? {
  var cells = stuck.cells
  put_number(edit cells, pointers_start, 27, 0)
  steps = generators.map(generator => generator.intersection(cells).words)
  choices = List.filled_by(3, pointer => values_worth_trying(stuck, pointer))

  var fewest = 4
  var wrong = unmasked_row(entry).xor(stuck.values).intersection(cells).words
  for tried in 1..=(1 << 17) {
    var count = 0
    for word in wrong { count += word.count_ones() }
    if count < fewest {
      fewest = min(fewest, cheapest_repair(Bits { words: wrong }, cells, choices))
      if fewest == 0 { break }
    }

    step = steps[tried.trailing_zeros() % 17]
    for index in 0..4 { wrong[index] ^= step[index] }
  }

  if fewest <= 3 { fewest } else { none }
}

// What a pointer can do: stay out of use (none), or point at an address.
fn values_worth_trying(stuck: Stuck, pointer: Int) -> List<Int?> {
  cells = pointer_values(stuck.cells)[pointer]
  values = pointer_values(stuck.values)[pointer]
  var found = List<Int?>()
  for value in 0..512 {
    if (value & cells) == values {
      found.push_unique(if is_odd(value) { value % 256 } else { none })
    }
  }

  found
}

// The fewest pointers that flip exactly the wrong cells among the stuck ones, or 4 if none do.
fn cheapest_repair(wrong: Bits, stuck_cells: Bits, choices: [List<Int?>]) -> Int {
  if wrong.count() > choices.size { return 4 }
  [options, ..] = choices else return 0

  var cheapest = 4
  for option in options {
    var rest = wrong
    if option is some(address) {
      // Flipping a cell that isn't wrong only helps to undo a pointer that has no other choice.
      is_forced = choices.any(other => other == [option])
      if not wrong.has(address) and not is_forced { continue }
      if stuck_cells.has(address) { rest.flip(address) }
    }

    cheapest =
      min(cheapest, Int(option is not none) + cheapest_repair(rest, stuck_cells, choices[1..]))
  }

  cheapest
}

// The selector bits whose parity gives this cell of a mask.
fn equation_of(cell: Int) -> Int {
  var equation = 0
  for bit, generator in generators { equation += Int(generator.has(cell)) << bit }
  equation
}

// Every XOR of the equations of the stuck cells that masks cover. A mask can give those cells as
// many different patterns as there are of these.
fn combined_equations(stuck: Stuck) -> List<Int> {
  var found: List<Int> = [0]
  for cell in 0..pointers_start {
    if not stuck.cells.has(cell) { continue }
    equation = equation_of(cell)
    if not found.has(equation) { found.append(found.map(other => other ^ equation)) }
  }

  found
}

// The working cells that no mask can flip without flipping a stuck one. They're the worst to lose.
pub fn pinned_cells(stuck: Stuck) -> List<Int> {
  var is_combined = List.filled(1 << 17, false)
  for equation in combined_equations(stuck) { is_combined[equation] = true }
  List
    .filled_by(pointers_start, cell => cell)
    .filter(cell => not stuck.cells.has(cell) and is_combined[equation_of(cell)])
}

// A mask takes care of any five cells. Each stuck cell that's beyond the masks' reach may need a
// pointer, and only one with no stuck cell is sure to serve.
pub fn tolerance(stuck: Stuck) -> Size? {
  var masked = 0
  for cell in 0..pointers_start { masked += Int(stuck.cells.has(cell)) }
  within_reach = combined_equations(stuck).size.trailing_zeros()
  sound_pointers = pointer_values(stuck.cells).count(cells => cells == 0)

  var left = sound_pointers - (masked - within_reach)
  if masked < 5 { left += 5 - masked }
  Size.of(left)
}
