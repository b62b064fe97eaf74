import system { FakeLog, FakeStdout }

test "the demo shows each refusal, and Guitar's stall spares the mix that shares its core" {
  var stdout = FakeStdout.new()
  code = with Console = edit stdout, Log = FakeLog.new() { main() }
  printed = stdout.out.utf8_lossy()

  expect code == 0
  expect printed.contains("equalizer > compressor > sum > reverb > limiter takes 1,150 ticks")
  expect printed.contains("needs 3 dedicated cores, with 1 free")
  expect printed.contains("the most that any can spare is 300")
  expect printed.contains("Guitar: 500 buffers, 49 missed")
  expect printed.contains("Vocals: 1333 buffers, 0 missed")
}

test "the demo shows a mix leaving, and another changing to take its cores" {
  var stdout = FakeStdout.new()
  _ = with Console = edit stdout, Log = FakeLog.new() { main() }
  printed = stdout.out.utf8_lossy()

  expect printed.contains("Drums is leaving") and printed.contains("Bass is changing")
  expect printed.contains("Drums is gone, and has no cores")
  expect printed.contains("Vocals is playing, and has cores [0, 1, 2]")
}

test "the demo shows the number of cores going up and coming down" {
  var stdout = FakeStdout.new()
  _ = with Console = edit stdout, Log = FakeLog.new() { main() }
  printed = stdout.out.utf8_lossy()

  expect printed.contains("the scheduler has cores [0, 1, 2, 3, 4, 5, 6, 7], with 3 free")
  expect printed.contains("has cores [3, 6, 7]")
  expect printed.contains("refused, can't give cores back: 3 would have to go, with 0 free")
  expect printed.contains("the scheduler has cores [3, 4, 5, 6, 7], with 0 free")
}
