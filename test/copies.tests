// Copies of an interner, and symbols and marks that come from another.

import interner { Interner }
import sim
import tasks
import ./support/helpers { long_path, numbers, reads_back }

test "a copy knows the symbols that were made before it, and then goes its own way" {
  var names = Interner()
  name = each("alto", "\\begin-crescendo", long_path)
  symbol = names.intern(name)

  var other = copy names
  expect other.intern("tenor").number == 1 and names.find("tenor") is none
  expect other.find(name) == symbol and other.name(symbol).utf8() == name
}

test "a copy can use the marks from before it, and each rolls back alone" {
  var names = Interner()
  expect names.intern("a").number == 0
  mark = names.mark()
  expect names.intern("b").number == 1
  var other = copy names

  expect names.roll_back(mark) == 1 and names.intern("b").number == 2
  expect other.find("b")?.number == 1 and reads_back(other, 1, "b")
  expect other.roll_back(mark) == 1 and other.find("b") is none
  expect names.find("b")?.number == 2 and reads_back(names, 2, "b")
}

test "a copy goes on from a number alone" {
  var names = Interner()
  expect names.intern("a").number == 0
  var other = copy names
  other.skip_to(50)
  expect other.intern("b").number == 50

  expect names.next_number() == 1 and names.intern("b").number == 1
  expect names.symbol_at(50) is none and other.symbol_at(1) is none
}

test "asking for the name of another interner's symbol panics if its number isn't held" {
  var other = Interner()
  foreign = other.intern("alto")
  sim.allow_panics(1)
  expect tasks.isolated(() => Interner().name(foreign).size) fails tasks.StopReport { .. }
}

test "another interner's mark forgets the names from the number that was next there" {
  var names = Interner(), other = Interner()
  for name in ["a", "b"] { _ = other.intern(name) }

  expect names.intern("x").number == 0 and names.roll_back(other.mark()) == 0
  expect names.intern("y").number == 1 and names.intern("z").number == 2
  expect names.roll_back(other.mark()) == 1 and numbers(names) == [0, 1]
}
