import system { FakeLog, FakeStdout }

test "each score's own names are forgotten, and the library's stay" {
  var stdout = FakeStdout.new()
  code = with Console = edit stdout, Log = FakeLog.new() { main() }
  expect code == 0
  expect stdout.out.utf8_lossy().lines() == [
    "[0, 2, 3, 1]: forgot 2, kept 2",
    "[0, 4, 5]: forgot 2, kept 1",
    "[0, 6, 7]: forgot 2, kept 1",
  ]
}
