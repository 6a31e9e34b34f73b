import system { FakeLog, FakeStdout }

test "the rush hour locks one block, and towing clears the town" {
  var stdout = FakeStdout.new()
  code = with Console = edit stdout, Log = FakeLog.new() { main() }
  expect code == 0

  printed = stdout.out.utf8_lossy()
  expect printed.count("gridlock in lanes") == 1
  expect printed.contains("gridlock in lanes [9, 14, 33, 30]\n")
  expect printed.count("#") == 1 + 2 * (6 + 4)  // One is in the caption.
  expect printed.ends_with("5376 left = 0 cars, with 0 queued and 0 waiting outside\n")
}
