import system { FakeLog, FakeStdout }

test "the demo mends the price list in both modes" {
  var stdout = FakeStdout.new()
  code = with Console = edit stdout, Log = FakeLog.new() { main() }
  expect code == 0
  lines = stdout.out.utf8_lossy()
  expect lines.contains("  house 750 g   1090 -> 1113 (exactly 7790/7)\n")
  expect lines.contains("  house 750 g   1090 -> 1117 (exactly 3350/3)\n")
  expect lines.count("bound by house 500 g <= reserve 500 g") == 2
  expect lines.count("  in steps of 5 cents: [600, 1115, 1115, 900, 1115, 1900]\n") == 2

  expect lines.count("  house 500 g   1150 -> 1090 (exactly 1090)\n") == 2
  expect lines.count("  reserve 500 g is at its floor\n  weekly takings change by 60\n") == 2
  expect lines.count("  in steps of 5 cents: [600, 1090, 1090, 900, 1200, 1900]\n") == 2
  expect lines.ends_with("  house 500 g needs 1100, but house 750 g is held to 1090\n")
}
