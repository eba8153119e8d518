import system { FakeLog, FakeStdout }

test "the example prints what README.md says" {
  var stdout = FakeStdout.new()
  code = with Console = edit stdout, Log = FakeLog.new() { main() }
  expect code == 0
  expect stdout.out.utf8_lossy() == "13.5889 ± 0.0028\n4.2917 ± 0.0027\n9.2972 ± 0.0014\n"
}
