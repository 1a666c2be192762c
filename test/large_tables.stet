// Grows each of the three tables past 2^20 entries, and the store to about 50 MB, until the
// interner is full. Then it checks every symbol, and forgets them all. A score's names are too few
// and too short to get that far.

import interner { Interner }
import ./support/helpers { check }

const name_count = 3_000_000

// These make names that are short, medium and long in turn.
const prefixes: List<Text> = [
  "voice", "second-violin-desk-", "parts/winds/second-movement/andante-con-moto/",
]

fn name_for(number: Int) -> Text { "{prefixes[number % prefixes.size]}{number}" }

fn is_refused(edit names: Interner, name: Str) -> Bool {
  _ = names.intern(name) catch full { return full == :too_many_names(name_count) }
  false
}

fn main() {
  var names = Interner(max_names: name_count)
  empty = names.mark()
  symbols = List.filled_by(name_count, number => names.intern(name_for(number)))
  for prefix in prefixes {
    check(is_refused(edit names, prefix), "a full interner says so")
  }

  for number, symbol in symbols {
    name = name_for(number)
    check(symbol.number == number, "a new name gets the next symbol")
    check(names.intern(name) == symbol, "a name always gets the same symbol")
    check(names.name(symbol) == name.bytes, "a symbol gives back its name")
  }

  check(names.roll_back(empty) == name_count and names.store_size() == 0, "every name is forgotten")
  for number in 0..name_count {
    check(names.find(name_for(number)) is none, "none is still found")
  }

  check(names.intern(name_for(0)).number == name_count, "there's room again, under a new number")
}
