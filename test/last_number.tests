// Giving or skipping the last number. slow/last_number.stet gets there without skipping any.

import interner { Full, Interner }
import ./support/helpers { last_number, long_path, reads_back }

test "a new interner can go on from the last number" {
  var names = Interner()
  names.skip_to(last_number)
  expect names.intern("c").number == last_number and names.next_number() == last_number + 1
}

test "once the last number has been given, every new name is refused, even after a rollback" {
  var names = Interner()
  a = names.intern("a")
  names.skip_to(last_number)
  mark = names.mark()
  b = names.intern("b")
  expect b.number == last_number and names.name(b).utf8() == "b"
  expect names.intern("c") fails :out_of_numbers
  expect names.intern("a") == a and names.intern("b") == b

  expect names.roll_back(names.mark()) == 0 and names.symbol_at(last_number) == b
  expect names.roll_back(mark) == 1
  expect names.intern("b") fails :out_of_numbers
  expect names.name(a).utf8() == "a" and names.symbols() == [a]
}

test "the last number can be chosen, and then every new name is refused" {
  var names = Interner()
  a = names.intern_as("a", last_number)
  expect a.number == last_number and reads_back(names, last_number, "a")
  expect names.intern("b") fails Full.out_of_numbers
  expect names.intern_as("b", each(9, last_number)) fails Full.out_of_numbers
  expect names.intern_as("a", 9) fails Full.out_of_numbers
  expect names.intern("a") == a and names.intern_as("a", last_number) == a
}

test "going on from beyond the last number leaves none for a new name" {
  var names = Interner()
  a = names.intern("a")
  names.skip_to(last_number + 1)
  expect names.intern("b") fails Full.out_of_numbers
  expect names.intern_as("b", last_number) fails Full.out_of_numbers
  expect names.intern("a") == a and names.intern_as("a", 0) == a
}

test "running out of numbers comes ahead of the other refusals" {
  var names = Interner(max_names: each(1, 2), max_store_size: each(41, 100))
  names.skip_to(last_number)
  _ = names.intern(long_path)
  expect names.intern(long_path + "2") fails :out_of_numbers
}
