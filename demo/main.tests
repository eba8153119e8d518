import system { FakeLog, FakeStdout }

// Six million plain runs of the same model, in another language, gave $5106 with an error of $3.
test "the demo estimates the penalty" {
  var stdout = FakeStdout.new()
  code = with Console = edit stdout, Log = FakeLog.new() { main() }
  expect code == 0
  printed = stdout.out.utf8_lossy()
  expect printed.starts_with("Expected penalty: $5101\nStandard error:   $8\n")
  expect printed.contains("sliced by permit, 4 helpers (chosen)\n")
}
