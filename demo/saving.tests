import system { FakeLog, FakeStdout }

test "a saved tree reads the same after loading, though its numbers have a gap" {
  var stdout = FakeStdout.new()
  code = with Console = edit stdout, Log = FakeLog.new() { main() }
  expect code == 0
  expect stdout.out.utf8_lossy().lines()
    == ["0 is \\voice", "3 is bass", "4 is c", "the next name gets 5"]
}
