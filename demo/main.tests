import system { FakeLog, FakeStdout }

test "the soprano's notes are counted across both of her passages" {
  var stdout = FakeStdout.new()
  code = with Console = edit stdout, Log = FakeLog.new() { main() }
  expect code == 0
  expect stdout.out.utf8_lossy().lines()
    == ["25 tokens, 14 names", "soprano (symbol 8) has 8 notes", "bass (symbol 13) has 3 notes"]
}
