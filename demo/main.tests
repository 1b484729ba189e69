import system { FakeStdout }

test "the demo finds its strongest effect, whose probability no float can hold" {
  var stdout = FakeStdout.new()
  with Console = edit stdout, Log = system.FakeLog.new() { _ = main() }
  printed = stdout.out.utf8_lossy()
  expect printed.starts_with("989,972 tests, 5 discoveries\n")
  expect printed.contains("100000       43.17   4.70e-407   4.65e-401")
}
