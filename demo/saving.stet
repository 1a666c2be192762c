// Saves an interner's names and its next number, and loads them as it would after a restart.

import bytes { Bytes }
import interner { Interner, NextNumber }

data SavedName { number: u32, name: List<u8> }
data Saved is Bytes { held: List<SavedName>, next_number: NextNumber }

fn save(names: Interner) -> Saved {
  held = names.symbols().map(symbol => {
    SavedName { number: symbol.number, name: names.name(symbol) }
  })

  Saved { held, next_number: names.next_number() }
}

fn load(saved: Saved) -> Interner {
  var names = Interner()
  for held in saved.held { _ = names.intern_as(held.name, held.number) }
  names.skip_to(saved.next_number)
  names
}

fn main() {
  var names = Interner()
  _ = names.intern("\\voice")
  library = names.mark()
  for word in `\voice soprano c`.words() { _ = names.intern(word) }
  names.roll_back(library)
  tree = `\voice bass c`.words().map(word => names.intern(word).number)
  file = bytes.encode(save(names))

  var loaded = load(bytes.try_decode<Saved>(file) else panic("the file is damaged"))
  for number in tree {
    symbol = loaded.symbol_at(number) else panic("{number} had been forgotten")
    Console.print("{number} is {loaded.name(symbol).utf8_lossy()}")
  }

  Console.print("the next name gets {loaded.intern("alto").number}")
}
