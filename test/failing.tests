// Makes cells fail between calls, often in ways that random ones almost never would.

import random
import stuckbits { Record, Store }
import ../cells { Cells }
import ../codec { Entry }
import ../helpers { fail_cell, first_cells, freeze, random_record, stick }
import ../plain
import ../simulated { Chip }

const slot_count = 3
const row_count = 12

// Sticks just the cells that it takes for a row to pass for one of a slot's entries.
fn forge(edit chip: Chip, row: u32, slot: codec.Slot) {
  held = chip.peek(row)
  record = plain.decode(held)?.record else [u8(0); 22]
  forged = plain.row_for(Entry { slot, record }, held)
  stick(edit chip, row, held.xor(forged), forged)
}

test "whatever failed before it, a record survives restarts until another cell fails" (seed: Int) {
  var rng = random.new(seed), chip = Chip.new(row_count)
  var store = with Cells = edit chip { Store.format(slot_count) }

  // The records that have been acknowledged since the last failure.
  var promised = Map<Int, Record>()
  for _ in 0..60 {
    (slot, row) = (rng.below(slot_count), u32(rng.below(row_count)))
    match rng.below(10) {
      0 => {
        forge(edit chip, row, slot)
        promised.clear()
      }
      1 => freeze(edit chip, row, first_cells(if rng.chance(0.5) { 60 } else { 256 }))
      2 => store = with Cells = edit chip { Store.open(slot_count) }
      3 => _ = with Cells = edit chip { store.inspect(row) }
      else => with Cells = edit chip {
        record = random_record(edit rng)
        {
          _ = store.write(slot, record)
          promised[slot] = record
        } catch problem {
          expect problem == :no_room or (problem == :record_lost and not promised.has(slot))
        }
      }
    }

    with Cells = copy chip {
      restarted = Store.open(slot_count)
      for kept, record in promised {
        expect store.read(kept) == record and restarted.read(kept) == record
      }
    }
  }
}

// A row with eight stuck cells or fewer holds any record.
fn sound_rows(chip: Chip) -> List<u32> {
  List.filled_by(row_count, row => u32(row)).filter(row => chip.stuck_cells(row).count() <= 8)
}

test "no failure, restart or format takes a sound row out of use" (seed: Int) {
  var rng = random.new(seed), chip = Chip.new(row_count)
  var store = with Cells = edit chip { Store.format(slot_count) }
  var used: List<u32> = [0, 1, 2], last_frozen: u32 = 0
  for _ in 0..150 {
    slot = rng.below(slot_count)
    row = used[slot]
    var is_refused = false
    match rng.below(20) {
      0..=1 => {
        cell = rng.below(256)
        if not chip.stuck_cells(row).has(cell) { fail_cell(edit chip, row, cell) }
      }
      2..=3 => freeze(edit chip, row, first_cells(rng.between(60, 200)))
      4 => {
        freeze(edit chip, row)
        last_frozen = max(last_frozen, row)
      }
      5..=8 => store = with Cells = edit chip { Store.open(slot_count) }
      9 => store = with Cells = edit chip {
        Store.format(slot_count) catch _ { Store.open(slot_count) }
      }
      else => with Cells = edit chip {
        used[slot] = store.write(slot, random_record(edit rng)).row catch _ {
          is_refused = true
          row
        }
      }
    }

    for sound in sound_rows(chip) {
      health = with Cells = edit chip { store.inspect(sound) }
      expect health != :retired

      // A slot can't move to a row that one of its frozen copies would outrank.
      if is_refused and sound > last_frozen { expect health is :in_use(owner, _) and owner != slot }
    }
  }
}

test "a format clears every slot that has a sound row, and only fails if one is lost" (seed: Int) {
  var rng = random.new(seed), chip = Chip.new(slot_count + 1)
  var store = with Cells = edit chip { Store.format(slot_count) }
  for _ in 0..3 {
    for slot in 0..slot_count {
      with Cells = edit chip {
        _ = store.write(slot, random_record(edit rng)) catch :no_room {}
      }
    }

    freeze(
      edit chip,
      u32(rng.below(slot_count + 1)),
      first_cells(if rng.chance(0.5) { 60 } else { 256 }),
    )
  }

  sound =
    List.filled_by(slot_count, slot => slot).filter(slot => chip.stuck_cells(u32(slot)).is_empty())
  with Cells = edit chip {
    var is_lost = false
    store = Store.format(slot_count) catch :record_lost {
      is_lost = true
      Store.open(slot_count)
    }

    is_clear =
      List.filled_by(slot_count, slot => (store.read(slot) == [u8(0); 22]) catch :damaged { false })
    expect sound.all(slot => is_clear[slot]) and is_lost == is_clear.has(false)
  }
}
