// Interns twenty million tokens of 300,000 names, and checks every symbol.

import interner { Interner, Symbol }
import ../bench/score { make_score }
import ./support/checks { check }

fn main() {
  score = make_score(20_000_000, 300_000, :uniform)

  var names = Interner(), symbols = List<Symbol>()
  start = Clock.monotonic()
  score.each_token(token => symbols.push(names.intern(token)))
  elapsed = Clock.monotonic() - start
  Console.print("{symbols.size} tokens took {elapsed}")
  check(elapsed < 20s, "it takes seconds")

  check(names.size() == score.names.size, "each name is stored once")
  long_size = score.names.filter(name => name.size > 15).sum(name => name.size)
  check(names.store_size() == long_size, "the store's size counts just the names of over 15 bytes")

  expected = score.names.map(name => names.find(name))
  for at, pick in score.picks {
    check(symbols[at] == expected[pick], "a name always gets the same symbol")
    check(names.name(symbols[at]) == score.names[pick].bytes, "a symbol gives back its name")
  }
}
