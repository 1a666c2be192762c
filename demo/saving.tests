import system { FakeLog, FakeStdout }

test "a saved tree reads the same after loading, though its numbers have a gap" {
  var stdout = FakeStdout.new()
  code = with Console = edit stdout, Log = FakeLog.new() { main() }
  expect code == 0
  expect stdout.out.utf8_lossy().lines()
    == ["0 is \\voice", "3 is bass", "4 is c", "the next name gets 5"]
}

test "a number that was forgotten before saving isn't given to another name after loading" {
  var names = Interner()
  _ = names.intern("\\voice")
  library = names.mark()
  expect names.intern("soprano").number == 1
  names.roll_back(library)

  var loaded = load(save(names))
  expect loaded.intern("bass").number == 2 and loaded.symbol_at(1) is none
}

test "a file can say that no number is left" {
  var names = Interner()
  names.skip_to(4_294_967_296)
  saved = bytes.try_decode<Saved>(bytes.encode(save(names))) else panic("the file is damaged")
  expect load(saved).next_number() == 4_294_967_296
}
