// Interning a name with the number that it's to have, as the interner's users see it.

import interner { Full, Interner, NumberClash }
import sim
import ./support/helpers { last_number, numbers, reads_back, refusal }

test "a name gets the number that's chosen, and ordinary interning goes on from the highest" {
  var names = Interner()
  expect names.intern_as("\\clef", 0).number == 0 and names.intern_as("alto", 1).number == 1
  expect names.intern_as("bass", 4).number == 4 and names.intern_as("tenor", 5).number == 5
  expect numbers(names) == [0, 1, 4, 5]
  expect names.symbol_at(2) is none and names.symbol_at(3) is none
  expect names.find("bass")?.number == 4 and reads_back(names, 5, "tenor")

  expect names.intern_as("bass", 4).number == 4 and names.size() == 4
  expect names.intern("alto").number == 1 and names.intern("soprano").number == 6
}

test "a number that was skipped isn't available" {
  var names = Interner()
  _ = names.intern_as("a", 10)
  expect names.intern_as("b", 7) fails NumberClash.unavailable(7)
  expect names.find("b") is none and names.intern("b").number == 11
}

test "another name's number isn't available" {
  var names = Interner()
  _ = names.intern_as("a", 10)
  expect names.intern_as("b", 10) fails NumberClash.unavailable(10)
  expect reads_back(names, 10, "a") and names.find("b") is none
}

test "a forgotten number isn't available, even to the name that had it" {
  var names = Interner()
  mark = names.mark()
  forgotten = names.intern_as("a", 10)
  names.roll_back(mark)
  number: u32 = each(0, 10)
  expect names.intern_as(each("a", "b"), number) fails NumberClash.unavailable(number)
  expect not names.holds(forgotten) and names.intern_as("a", 11).number == 11
}

test "a held name can't be given another number, and keeps its own" {
  var names = Interner(max_names: each(1, 2))
  a = names.intern_as("a", 10)
  expect names.intern_as("a", 7) fails NumberClash.unavailable(7)
  expect names.intern_as("a", 20) fails NumberClash.name_has(10)
  expect names.symbols() == [a] and names.find("a") == a and reads_back(names, 10, "a")
}

test "a chosen number is checked ahead of the two limits, and a refusal skips no number" {
  var names = Interner(max_names: 2, max_store_size: 16)
  _ = names.intern_as("a".repeat(16), 5)
  expect names.intern_as("b".repeat(41), 100) fails Full.store_full(16)
  expect names.intern_as("b".repeat(41), 3) fails NumberClash.unavailable(3)
  expect names.intern("x").number == 6
  expect names.intern_as("y", 200) fails Full.too_many_names(2)
  expect names.intern_as("y", 3) fails NumberClash.unavailable(3)
  expect names.intern_as("a".repeat(16), 5).number == 5
  expect names.size() == 2 and names.store_size() == 16
}

test "a name with a chosen number is forgotten by a mark from before it, and by no later one" {
  var names = Interner()
  expect names.intern("a").number == 0
  outer = names.mark()
  _ = names.intern_as("b", 1000)
  inner = names.mark()
  expect names.intern("c").number == 1001

  expect names.roll_back(inner) == 1 and names.find("b")?.number == 1000
  expect names.roll_back(outer) == 1 and numbers(names) == [0]
  expect names.intern("d").number == 1002
}

fn bytes_to_intern_as(number: u32) -> Int {
  var names = Interner()
  sim.bytes_allocated(() => { _ = names.intern_as("a", number) })
}

test "skipping every number takes no more memory than skipping one" {
  expect bytes_to_intern_as(last_number) == bytes_to_intern_as(1)
}

test "a refusal says which number is in the way" {
  var names = Interner()
  _ = names.intern_as("a", 10)
  expect refusal(edit names, "b", 7) == "number 7 isn't available"
  expect refusal(edit names, "a", 20) == "the name already has number 10"
}
