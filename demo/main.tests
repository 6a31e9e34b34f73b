import system { FakeLog, FakeStdout }

test "the rush hour locks one block, and towing clears the town" {
  var stdout = FakeStdout.new()
  code = with Console = edit stdout, Log = FakeLog.new() { main() }
  expect code == 0

  printed = stdout.out.utf8_lossy()
  expect printed.count("gridlock in lanes") == 1
  expect printed.contains("gridlock in lanes [27, 32, 51, 48]\n")
  expect printed.count("#") == 1 + 2 * (6 + 5)  // One is in the caption.
  expect printed.ends_with("2240 left = 0 cars, with 0 queued and 0 waiting outside\n")
}
