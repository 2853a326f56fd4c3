import system { FakeLog, FakeStdout }

test "the demo totals its river, and refuses it once it has a loop" {
  var stdout = FakeStdout.new()
  code = with Console = edit stdout, Log = FakeLog.new() { main() }
  expect code == 0
  expect stdout.out.utf8_lossy().lines()[..5] == [
    "Estuary drains 95 km²",
    "Mill Race drains 83 km²",
    "Otter Brook drains 45 km²",
    "Heron Beck drains 8 km²",
    "Refused: reach 1 flows back into itself",
  ]
}
