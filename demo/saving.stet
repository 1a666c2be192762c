// Saves an interner's names with their numbers, and loads them as it would after a restart.

import bytes { Bytes }
import interner { Interner }

data SavedName is Bytes { number: u32, name: List<u8> }

fn save(names: Interner) -> List<SavedName> {
  names.symbols().map(symbol => SavedName { number: symbol.number, name: names.name(symbol) })
}

fn load(saved: [SavedName]) -> Interner {
  var names = Interner()
  for held in saved { _ = names.intern_as(held.name, held.number) }
  names
}

fn main() {
  var names = Interner()
  _ = names.intern("\\voice")
  library = names.mark()
  for word in `\voice soprano c`.words() { _ = names.intern(word) }
  names.roll_back(library)
  tree = `\voice bass c`.words().map(word => names.intern(word).number)
  file = bytes.encode(save(names))

  var loaded = load(bytes.try_decode<List<SavedName>>(file) else panic("the file is damaged"))
  for number in tree {
    symbol = loaded.symbol_at(number) else panic("{number} had been forgotten")
    Console.print("{number} is {loaded.name(symbol).utf8_lossy()}")
  }

  Console.print("the next name gets {loaded.intern("alto").number}")
}
