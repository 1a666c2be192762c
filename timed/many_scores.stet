// Rolls back at full size: score after score on top of a large library, one rollback that forgets
// far more names than it keeps, and a numbering with 100,000 gaps. test/timed.sh runs it.

import interner { Interner }
import unix { Process }
import ../test/support/helpers { check, varied_name }

fn main() {
  // This comes first, since it watches the program's peak memory.
  check_score_after_score()
  check_large_rollback()
  check_many_gaps()
}

// Interns the names for `count` numbers from `first` on, which have to be the next ones.
fn intern_new(edit names: Interner, first: Int, count: Int) {
  for number in first..first + count {
    check(names.intern(varied_name(number)).number == number, "a new name gets the next number")
  }
}

fn check_held(names: Interner, number: Int, name: [u8]) {
  symbol = names.find(name) else panic("the name of {number} isn't found")
  check(symbol.number == number, "a name keeps its symbol")
  check(names.name(symbol) == name, "a symbol gives back its name")
}

fn peak_memory() -> Int {
  :ok(_, _, bytes) = Process.resource_usage() else panic("the memory in use can't be read")
  bytes
}

fn check_score_after_score() {
  start = Clock.monotonic()
  var names = Interner(max_names: 1_000_000), early_peak = 0
  intern_new(edit names, 0, 300_000)
  library = names.mark()
  for score in 0..20_000 {
    intern_new(edit names, 300_000 + 200 * score, 200)
    check(names.roll_back(library) == 200, "a score's names are forgotten")
    if score == 9 { early_peak = peak_memory() }
  }

  elapsed = Clock.monotonic() - start
  growth = peak_memory() - early_peak
  Console.print("20,000 scores took {elapsed}, and {growth} more bytes than the first ten")
  check(elapsed < 20s, "it takes seconds")
  check(growth < 1_000_000, "later scores reuse the room")

  check(names.size() == 300_000, "only the library is left")
  for number in 0..300_000 { check_held(names, number, varied_name(number)) }
  intern_new(edit names, 4_300_000, 1)
}

fn check_large_rollback() {
  kept = List.filled_by(1000, number => if number <= 100 { "*".repeat(number) } else { "{number}" })
  var names = Interner()
  for name in kept { _ = names.intern(name) }
  mark = names.mark()
  intern_new(edit names, 1000, 300_000)

  check(names.roll_back(mark) == 300_000, "the later names are forgotten")
  for number, name in kept { check_held(names, number, name) }
  for number in 1000..301_000 {
    check(names.find(varied_name(number)) is none, "a forgotten name isn't found")
  }

  intern_new(edit names, 301_000, 1)
}

fn check_many_gaps() {
  start = Clock.monotonic()
  var names = Interner()
  for round in 0..100_000 {
    intern_new(edit names, 201 * round, 1)
    mark = names.mark()
    intern_new(edit names, 201 * round + 1, 200)
    check(names.roll_back(mark) == 200, "a round's later names are forgotten")
  }

  symbols = names.symbols()
  check(symbols.size == 100_000, "a name is left from each round")
  for round, symbol in symbols {
    check(symbol.number == 201 * round, "the symbols are listed in order")
    check_held(names, symbol.number, varied_name(symbol.number))
  }

  elapsed = Clock.monotonic() - start
  Console.print("100,000 gaps took {elapsed}")
  check(elapsed < 20s, "many gaps take seconds too")
}
