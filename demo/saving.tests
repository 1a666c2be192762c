import system { FakeLog, FakeStdout }
import ../test/support/helpers { reads_back }

test "a saved tree reads the same after loading, though its numbers have a gap" {
  var stdout = FakeStdout.new()
  code = with Console = edit stdout, Log = FakeLog.new() { main() }
  expect code == 0
  expect stdout.out.utf8_lossy().lines()
    == ["0 is \\voice", "3 is bass", "4 is c", "the next name gets 5"]
}

test "a number that was forgotten before saving isn't given to another name after loading" {
  var names = Interner()
  _ = names.intern("\\voice")
  library = names.mark()
  expect names.intern("soprano").number == 1
  names.roll_back(library)

  var loaded = load(save(names))
  expect loaded.intern("bass").number == 2 and loaded.symbol_at(1) is none
}

fn through_a_file(names: Interner) -> Interner {
  load(bytes.try_decode<Saved>(bytes.encode(save(names))) else panic("the file is damaged"))
}

test "a file can say that no number is left" {
  var names = Interner()
  names.skip_to(4_294_967_296)
  expect through_a_file(names).next_number() == 4_294_967_296
}

test "a file keeps names that are empty or aren't text" {
  all: List<List<u8>> = [[], [0], List.filled(16, u8(0xff)), List.filled(300, u8(0xff))]
  var names = Interner()
  for name in all { _ = names.intern(name) }

  loaded = through_a_file(names)
  for number, name in all { expect reads_back(loaded, number, name) }
  expect loaded.store_size() == 316 and loaded.next_number() == 4
}
