import system { FakeLog, FakeStdout }

test "the camera follows its spark through two sweeps, until it lands" {
  var stdout = FakeStdout.new()
  expect (with Console = edit stdout, Log = FakeLog.new() { main() }) == 0
  printed = stdout.out.utf8_lossy()
  for sighting in ["4915, height 20.0", "1991, height 18.0", "513, height 6.0\nstep 13"] {
    expect printed.contains("ours is at position {sighting}")
  }

  expect printed.ends_with("ours is gone\n")
}
