// Asking for the next number and going on from one, as the interner's users see it.

import interner { Full, Interner, NumberClash }
import ./support/helpers { numbers }

test "the next number starts at 0, and rolling back doesn't lower it" {
  var names = Interner()
  expect names.next_number() == 0 and names.intern("\\voice").number == 0
  mark = names.mark()
  expect names.intern("soprano").number == 1
  names.roll_back(mark)
  expect names.next_number() == 2
}

test "going on from a number needs no room, never goes back, and isn't rolled back" {
  var names = Interner(max_names: 1)
  mark = names.mark()
  _ = names.intern_as("a", 10)
  expect names.next_number() == 11
  for number in [5, 11] {
    names.skip_to(number)
    expect names.next_number() == 11
  }

  names.skip_to(500)
  expect names.next_number() == 500 and names.size() == 1 and names.find("a")?.number == 10
  expect names.intern("b") fails Full.too_many_names(1)

  expect names.roll_back(mark) == 1 and names.next_number() == 500
  expect names.intern_as("b", 499) fails NumberClash.unavailable(499)
  expect names.intern("b").number == 500
}

test "a mark that's taken after going on from a number forgets just the later names" {
  var names = Interner()
  expect names.intern("a").number == 0
  names.skip_to(100)
  outer = names.mark()
  expect names.intern("b").number == 100
  names.skip_to(200)
  inner = names.mark()
  expect names.intern("c").number == 200

  expect names.roll_back(inner) == 1 and numbers(names) == [0, 100]
  expect names.roll_back(outer) == 1 and numbers(names) == [0]
  expect names.intern("b").number == 201
}
