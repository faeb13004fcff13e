// The memory that records are kept in. A driver provides this port, and so does a simulated chip.

pub module

import ./bits { Bits }

pub port Cells {
  // Rows are numbered from 0. Their count never changes.
  row_count() readonly -> u32

  // Returns what the cells really hold, and never a cached copy of what was written.
  read(row: u32) readonly -> Bits

  // Sets each working cell. Stuck cells keep their values, and the driver needn't notice.
  write(row: u32, bits: Bits)
}
