import system { FakeLog, FakeStdout }

test "the demo totals its river, and lists its loops by name once it has some" {
  var stdout = FakeStdout.new()
  code = with Console = edit stdout, Log = FakeLog.new() { main() }
  expect code == 0
  expect stdout.out.utf8_lossy().lines()[..7] == [
    "Estuary drains 95 km²",
    "Mill Race drains 83 km²",
    "Otter Brook drains 45 km²",
    "Heron Beck drains 8 km²",
    "Refused: reach 1 is on a loop of 2 reaches, the first of 2 loops",
    "  Mill Race is on a loop of length 2",
    "  Heron Beck is on a loop of length 1",
  ]
}

test "the demo divides its river, and refuses a gauge that's listed twice" {
  var stdout = FakeStdout.new()
  _ = with Console = edit stdout, Log = FakeLog.new() { main() }
  expect stdout.out.utf8_lossy().lines()[7..15] == [
    "Estuary has its outlet at Estuary",
    "Mill Race has its outlet at Mill Race",
    "Otter Brook has its outlet at Otter Brook",
    "Heron Beck has its outlet at Mill Race",
    "Otter Brook sends 45 km² to Mill Race, 45 of its own",
    "Mill Race sends 83 km² to Estuary, 38 of its own",
    "Estuary sends 95 km² to the sea, 12 of its own",
    "Refused: the gauge at position 2 is on the same reach as the one at position 0",
  ]
}

test "the demo ends with a long sample river" {
  var stdout = FakeStdout.new()
  _ = with Console = edit stdout, Log = FakeLog.new() { main() }
  expect stdout.out.utf8_lossy().lines()[15..]
    == ["A river of 10,000 reaches drains 5036520 km², found in 21 rounds"]
}
