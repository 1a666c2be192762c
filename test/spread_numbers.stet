// Interns 300,000 names with numbers that are spread over nearly all 32 bits.

import interner { Interner }
import ./support/helpers { check, varied_name }

const count = 300_000
const spacing = 14_000

fn main() {
  all = List.filled_by(count, varied_name)

  start = Clock.monotonic()
  var names = Interner()
  for at, name in all {
    number = u32(spacing * at)
    check(names.intern_as(name, number).number == number, "a name gets the number that's chosen")
  }

  for at, name in all {
    symbol = names.find(name) else panic("{name} isn't found")
    check(symbol.number == spacing * at, "a name is found with its number")
    check(names.name(symbol) == name.bytes, "a symbol gives back its name")
    check(names.symbol_at(spacing * at + 1) is none, "a skipped number isn't held")
  }

  check(names.size() == count, "each name is stored once")
  check(names.intern("new").number == 4_199_986_001, "the next name follows the highest number")
  elapsed = Clock.monotonic() - start
  Console.print("{count} chosen numbers took {elapsed}")
  check(elapsed < 20s, "it takes seconds")
}
