// Asking for the next number and going on from one, as the interner's users see it.

import interner { Full, Interner, NumberClash }
import ./support/helpers { last_number, numbers }

test "the next number starts at 0, and rolling back doesn't lower it" {
  var names = Interner()
  expect names.next_number() == 0 and names.intern("\\voice").number == 0
  mark = names.mark()
  expect names.intern("soprano").number == 1
  names.roll_back(mark)
  expect names.next_number() == 2
}

test "going on from a number needs no room, never goes back, and isn't rolled back" {
  var names = Interner(max_names: 1)
  mark = names.mark()
  _ = names.intern_as("a", 10)
  expect names.next_number() == 11
  for number in [5, 11] {
    names.skip_to(number)
    expect names.next_number() == 11
  }

  names.skip_to(500)
  expect names.next_number() == 500 and names.size() == 1 and names.find("a")?.number == 10
  expect names.intern("b") fails Full.too_many_names(1)

  expect names.roll_back(mark) == 1 and names.next_number() == 500
  expect names.intern_as("b", 499) fails NumberClash.unavailable(499)
  expect names.intern("b").number == 500
}

test "a new interner can go on from the last number" {
  var names = Interner()
  names.skip_to(last_number)
  expect names.intern("c").number == last_number and names.next_number() == last_number + 1
}

test "going on from beyond the last number leaves none for a new name" {
  var names = Interner()
  a = names.intern("a")
  names.skip_to(last_number + 1)
  expect names.intern("b") fails Full.out_of_numbers
  expect names.intern_as("b", last_number) fails Full.out_of_numbers
  expect names.intern("a") == a and names.intern_as("a", 0) == a
}

fn load_names(saved: Interner, seed: u64 = 0) -> Interner {
  var loaded = Interner(seed: seed)
  for symbol in saved.symbols() { _ = loaded.intern_as(saved.name(symbol), symbol.number) }
  loaded
}

fn load(saved: Interner, seed: u64 = 0) -> Interner {
  var loaded = load_names(saved, seed)
  loaded.skip_to(saved.next_number())
  loaded
}

test "a forgotten number stays unused after loading, unless only the names were loaded" {
  var names = Interner()
  _ = names.intern("\\voice")
  mark = names.mark()
  _ = names.intern("soprano")
  names.roll_back(mark)

  var loaded = load(names)
  expect loaded.intern_as("soprano", 1) fails NumberClash.unavailable(1)
  expect loaded.intern("bass").number == 2 and loaded.symbol_at(1) is none
  expect numbers(loaded) == [0, 2]

  var names_alone = load_names(names)
  expect names_alone.intern("bass").number == 1
}

test "an interner that has no number left still has none after loading" {
  var names = Interner()
  _ = names.intern("a")
  mark = names.mark()
  _ = names.intern_as("b", last_number)
  names.roll_back(mark)
  expect names.next_number() == 4_294_967_296

  var loaded = load(names)
  expect loaded.intern("a").number == 0
  expect loaded.intern("c") fails Full.out_of_numbers
}

test "the numbers of a thousand forgotten scores stay unused after loading with another seed" {
  var names = Interner()
  for at in 0..3000 { _ = names.intern("library-{at}") }
  for score in 0..1000 {
    mark = names.mark()
    for at in 0..200 { _ = names.intern("score-{score}-{at}") }
    names.roll_back(mark)
  }

  var loaded = load(names, seed: 7)
  expect names.intern("new").number == 203_000 and loaded.intern("new").number == 203_000
  for number in 3000..203_000 {
    expect names.symbol_at(number) is none and loaded.symbol_at(number) is none
  }
}
