// Loads a library of commands once, and then reads score after score without running out of room.

import interner { Interner }

fn main() {
  var names = Interner(max_names: 4)
  for command in ["\\voice", "\\fermata"] { _ = names.intern(command) }
  library = names.mark()

  for score in [`\voice soprano c \fermata`, `\voice bass c`, `\voice soprano g`] {
    tree = score.words().map(word => names.intern(word))
    forgotten = names.roll_back(library)
    still_held = tree.count(symbol => names.holds(symbol))
    Console.print("{tree.map(symbol => symbol.number)}: forgot {forgotten}, kept {still_held}")
  }
}
