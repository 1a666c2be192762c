// Going from a name to its symbol and back.

import interner { Interner }

test "a name gets one symbol, which gives the name back" {
  var names = Interner()
  clef = names.intern("\\clef")
  expect names.intern("\\clef") == clef and names.name(clef).utf8() == "\\clef"
  expect names.intern("\\Clef") != clef and names.size() == 2
}

test "find doesn't add a name" {
  var names = Interner()
  name = each("", "alto", "\\begin-crescendo-poco-a-poco")
  expect names.find(name) is none and names.size() == 0
  symbol = names.intern(name)
  expect names.find(name) == symbol
}

test "symbols are 32-bit numbers that count up from 0" {
  var names = Interner()
  symbols = ["soprano", "alto", "soprano", "tenor"].map(name => names.intern(name))
  expect symbols.map(symbol => symbol.number) == [0, 1, 0, 2]
  expect names.symbol_at(2) == symbols[3]
  expect names.symbol_at(each(-1, 3, 1 << 32)) is none
}

test "the symbols that are held can be listed" {
  var names = Interner()
  expect names.symbols().is_empty()
  symbols = ["tenor", "alto", "tenor"].map(name => names.intern(name))
  expect names.symbols() == symbols[..2] and symbols.all(symbol => names.holds(symbol))

  var other = Interner()
  expect not names.holds(other.intern_as("bass", 2))
}

test "symbols sort by their numbers, and not by their names" {
  var names = Interner()
  tenor = names.intern("tenor")
  alto = names.intern("alto")
  expect tenor < alto and [alto, tenor].sorted() == [tenor, alto]
}

test "a name that's forgotten and interned again has a new symbol, which sorts later" {
  var names = Interner()
  mark = names.mark()
  forgotten = names.intern("tenor")
  names.roll_back(mark)
  alto = names.intern("alto")
  tenor = names.intern("tenor")
  expect [forgotten.number, alto.number, tenor.number] == [0, 1, 2] and alto < tenor

  all = Set.of([forgotten, alto, tenor])
  expect all.size == 3 and all.count(symbol => names.holds(symbol)) == 2
}

test "names are compared and measured as bytes, with no folding of case or Unicode forms" {
  var names = Interner()
  flutes = ["fl\u{fb}te", "flu\u{302}te", "Fl\u{fb}te"].map(name => names.intern(name))
  expect flutes.map(symbol => symbol.number) == [0, 1, 2]
  expect names.intern("флейта-10").number == 3 and names.store_size() == 0
  expect names.intern("флейта-100").number == 4 and names.store_size() == 16
}
