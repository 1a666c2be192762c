// Fills the store past 4 GB, where a place in it no longer fits in 32 bits, and checks every
// symbol, and a rollback there. It needs about 4.4 GB of memory.

import interner { Interner }
import ./support/helpers { check }

const name_count = 4400
const name_size = 1_000_000

fn name_for(number: Int) -> List<u8> {
  var name = List.filled(name_size, u8('a'))
  name.store_le32(name_size - 4, u32(number))
  name
}

fn main() {
  var names = Interner()
  symbols = List.filled_by(name_count, number => names.intern(name_for(number)))
  check(names.store_size() > (1 << 32) + 2 * name_size, "some names lie wholly beyond 4 GB")

  for number, symbol in symbols {
    name = name_for(number)
    check(symbol.number == number, "a new name gets the next symbol")
    check(names.intern(name) == symbol, "a name always gets the same symbol")
    check(names.name(symbol) == name, "a symbol gives back its name")
  }

  mark = names.mark()
  store_size = names.store_size()
  _ = names.intern(name_for(name_count))
  check(names.roll_back(mark) == 1 and names.store_size() == store_size, "its room is given back")
  for number in [name_count + 1, name_count - 1] {
    symbol = names.intern(name_for(number))
    check(symbol.number == number and names.name(symbol) == name_for(number), "the store is whole")
  }

  Console.print("{names.size()} names, of {names.store_size()} bytes in all, were read back")
}
