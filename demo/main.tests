import system { FakeLog, FakeStdout }

test "the ring outlasts its first stuck cell, and stops with its records intact" {
  var stdout = FakeStdout.new()
  code = with Console = edit stdout, Log = FakeLog.new() { main() }
  printed = stdout.out.utf8_lossy()
  expect code == 0
  expect printed.starts_with("With no coding or spares, a reading is garbled at minute 1372.\n")
  expect printed.contains("Minute 7941: slot 3 moves to row 6.\n")
  expect printed.contains(
    "  row 1: slot 1  18 stuck, 1 of 3 pointers spent, sure to survive 1 more"
  )
  expect printed.contains("Minute 9726: no row can hold the record, so the slot keeps its old one.")
}
