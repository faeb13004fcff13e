// A chip and its store, whose calls can be cut at each of their row writes.

import stuckbits { Health, Receipt, Record, SlotCount, Store }
import ../bits { Bits }
import ../cells { Cells }
import ../helpers { Recorder, RowWrite }
import ../simulated { Chip }

pub data Rig { chip: Chip, store: Store }

pub type Call = write(Int, Record) | inspect(u32) | format | open

pub fn Rig.new(take chip: Chip, slot_count: SlotCount = 6) -> Rig {
  store = with Cells = edit chip { Store.format(slot_count) }
  Rig { chip, store }
}

pub fn Rig.write(edit self, slot: Int, record: Record) -> Receipt {
  with Cells = edit @chip { @store.write(slot, record) }
}

pub fn Rig.inspect(edit self, row: u32) -> Health {
  with Cells = edit @chip { @store.inspect(row) }
}

pub fn Rig.format(edit self) {
  @store = with Cells = edit @chip { Store.format(@store.slot_count()) }
}

pub fn Rig.restart(edit self) {
  @chip.restore_power()
  @store = with Cells = edit @chip { Store.open(@store.slot_count()) }
}

// What each slot reads as. It's none if that's `:damaged`.
pub fn Rig.records(self) -> List<Record?> {
  with Cells = copy @chip {
    List.filled_by(@store.slot_count(), slot => some(@store.read(slot)) catch :damaged { none })
  }
}

// Makes a call, which may be refused, and returns the row writes that changed something.
pub fn Rig.attempt(edit self, call: Call) -> List<RowWrite> {
  var recorder = Recorder { chip: @chip }
  with Cells = edit recorder {
    match call {
      :write(slot, record) => _ = @store.write(slot, record)
      :inspect(row) => _ = @store.inspect(row)
      :format => @store = Store.format(@store.slot_count())
      :open => @store = Store.open(@store.slot_count())
    } catch problem {
      expect problem is :no_room | :record_lost
    }
  }

  @chip = recorder.chip
  recorder.writes
}

// What a restart finds after a call is cut, for each of its row writes and each of these sets.
pub fn Rig.after_each_cut(self, call: Call, sets: [Bits]) -> List<Rig> {
  var whole = copy self, rigs = List<Rig>()
  for write in whole.attempt(call) {
    for cells in sets {
      var rig = copy self
      rig.chip.cut_power(write.after_writes, cells)
      _ = rig.attempt(call)
      expect not rig.chip.has_power()
      rig.restart()
      rigs.push(rig)
    }
  }

  expect not rigs.is_empty()
  rigs
}
