// Interns twenty million tokens of 300,000 names, and checks every symbol. A score's names all fit
// in their entries, so it does the same with names that go in the store.

import interner { Interner, Symbol }
import random
import ../bench/score { make_score }
import ./support/helpers { check }

fn main() {
  check_score()
  check_long_names()
}

fn check_score() {
  score = make_score(20_000_000, 300_000, :uniform)

  var names = Interner(), symbols = List<Symbol>()
  start = Clock.monotonic()
  score.each_token(token => symbols.push(names.intern(token)))
  elapsed = Clock.monotonic() - start
  Console.print("{symbols.size} tokens took {elapsed}")
  check(elapsed < 20s, "it takes seconds")

  check(names.size() == score.names.size, "each name is stored once")
  counted_size = score.names.filter(name => name.size > 15).sum(name => name.size)
  check(names.store_size() == counted_size, "store_size counts just the names of over 15 bytes")

  expected = score.names.map(name => names.find(name))
  for at, pick in score.picks {
    check(symbols[at] == expected[pick], "a name always gets the same symbol")
    check(names.name(symbols[at]) == score.names[pick].bytes, "a symbol gives back its name")
  }
}

fn check_long_names() {
  paths = List.filled_by(300_000, number => "parts/winds/second-movement/andante-con-moto/{number}")

  var names = Interner(), rng = random.new(1)
  start = Clock.monotonic()
  symbols = paths.map(path => names.intern(path))
  for _ in 0..20_000_000 {
    // As in a typical score, four tokens in five are among a few common names.
    pick = rng.below(if rng.chance(0.8) { 400 } else { paths.size })
    check(names.intern(paths[pick]) == symbols[pick], "a name always gets the same symbol")
  }

  elapsed = Clock.monotonic() - start
  Console.print("as many long tokens took {elapsed}")
  check(elapsed < 20s, "long names take seconds too")

  for at, symbol in symbols {
    check(names.name(symbol) == paths[at].bytes, "a symbol gives back its name")
  }
}
