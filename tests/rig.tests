// A chip and its store, whose calls can be cut at each of their row writes.

import stuckbits { Health, Receipt, Record, SlotCount, Store }
import ../bits { Bits }
import ../cells { Cells }
import ../simulated { Chip }

pub data Rig { chip: Chip, store: Store }

pub type Call = write(Int, Record) | inspect(u32) | format | open

pub fn Rig.new(take chip: Chip, slot_count: SlotCount = 6) -> Rig {
  store = with Cells = edit chip { Store.format(slot_count) }
  Rig { chip, store }
}

pub fn Rig.write(edit self, slot: Int, record: Record) -> Receipt {
  with Cells = edit @chip { @store.write(slot, record) }
}

pub fn Rig.inspect(edit self, row: u32) -> Health {
  with Cells = edit @chip { @store.inspect(row) }
}

pub fn Rig.format(edit self) {
  @store = with Cells = edit @chip { Store.format(@store.slot_count()) }
}

pub fn Rig.restart(edit self) {
  @chip.restore_power()
  @store = with Cells = edit @chip { Store.open(@store.slot_count()) }
}

// What each slot reads as. It's none if that's `:damaged`.
pub fn Rig.records(self) -> List<Record?> {
  with Cells = copy @chip {
    List.filled_by(@store.slot_count(), slot => some(@store.read(slot)) catch :damaged { none })
  }
}

pub fn Rig.freeze(edit self, row: u32, cells: Bits = bits.ones) {
  for cell in 0..256 {
    if cells.has(cell) { @chip.freeze(row, cell) }
  }
}

// Makes a call, which may be refused, and returns its row writes.
pub fn Rig.attempt(edit self, call: Call) -> List<(u32, Bits)> {
  with Cells = edit @chip {
    earlier = Cells.write.calls.size
    match call {
      :write(slot, record) => _ = @store.write(slot, record)
      :inspect(row) => _ = @store.inspect(row)
      :format => @store = Store.format(@store.slot_count())
      :open => @store = Store.open(@store.slot_count())
    } catch problem {
      expect problem is :no_room | :record_lost
    }

    Cells.write.calls[earlier..].map(made => (made.args.row, made.args.bits))
  }
}

// What a restart finds once a call is cut. It's none if the call doesn't make that many writes.
pub fn Rig.after_cut(self, call: Call, after_writes: Size, cells: Bits) -> Rig? {
  var rig = copy self
  rig.chip.cut_power(after_writes, cells)
  _ = rig.attempt(call)
  if rig.chip.has_power() { return none }

  rig.restart()
  rig
}

// The same, for each of the call's row writes and each of these sets of cells.
pub fn Rig.after_each_cut(self, call: Call, sets: [Bits]) -> List<Rig> {
  var rigs = List<Rig>(), after_writes = 0
  loop {
    for cells in sets { rigs.push(@after_cut(call, after_writes, cells) else return rigs) }
    after_writes += 1
  }
}
