// Loading one interner's names and next number into another. demo/saving.tests goes through bytes.

import interner { Full, Interner, NumberClash }
import ./support/helpers { last_number, load_names, numbers, reads_back, refusal }

fn load(saved: Interner, seed: u64 = 0) -> Interner {
  var loaded = load_names(saved, seed)
  loaded.skip_to(saved.next_number())
  loaded
}

test "a forgotten number stays unused after loading, unless only the names were loaded" {
  var names = Interner()
  _ = names.intern("\\voice")
  mark = names.mark()
  _ = names.intern("soprano")
  names.roll_back(mark)

  var loaded = load(names)
  expect loaded.intern_as("soprano", 1) fails NumberClash.unavailable(1)
  expect loaded.intern("bass").number == 2 and loaded.symbol_at(1) is none
  expect numbers(loaded) == [0, 2]

  var names_alone = load_names(names)
  expect names_alone.intern("bass").number == 1
}

test "an interner that has no number left still has none after loading" {
  var names = Interner()
  _ = names.intern("a")
  mark = names.mark()
  _ = names.intern_as("b", last_number)
  names.roll_back(mark)
  expect names.next_number() == 4_294_967_296

  var loaded = load(names)
  expect loaded.intern("a").number == 0
  expect loaded.intern("c") fails Full.out_of_numbers
}

test "loading into limits that are too small refuses just the names that don't fit" {
  var names = Interner(max_names: 2, max_store_size: 15)
  expect names.intern_as("a", 0).number == 0
  expect refusal(edit names, "\\begin-crescendo", 5)
    == "no room for a name this long: max_store_size is 15"
  expect names.next_number() == 1

  expect names.intern_as("c", 9).number == 9
  expect refusal(edit names, "d", 12) == "no room for another name: max_names is 2"
  expect names.next_number() == 10

  names.skip_to(20)
  expect numbers(names) == [0, 9] and names.next_number() == 20
}

test "loading the same names and next number again changes nothing, even in a full interner" {
  var names = Interner(max_names: 2)
  for _ in 0..2 {
    expect names.intern_as("a", 0).number == 0 and names.intern_as("b", 7).number == 7
    names.skip_to(10)
    expect names.size() == 2 and names.next_number() == 10
  }
}

test "loading the next number first leaves the names' numbers behind" {
  var names = Interner(max_names: 2)
  names.skip_to(10)
  expect refusal(edit names, "a", 0) == "number 0 isn't available" and names.size() == 0
}

// Has a library of 3,000 names, and has forgotten a thousand scores of 200.
fn after_a_thousand_scores(keeps_a_name_after_each: Bool) -> Interner {
  var names = Interner()
  for at in 0..3000 { _ = names.intern("library-{at}") }
  for score in 0..1000 {
    mark = names.mark()
    for at in 0..200 { _ = names.intern("score-{score}-{at}") }
    names.roll_back(mark)
    if keeps_a_name_after_each { _ = names.intern("kept-{score}".pad_end(score % 100)) }
  }

  names
}

test "names that are loaded with their numbers keep them, whatever gaps the rollbacks left" {
  var names = after_a_thousand_scores(keeps_a_name_after_each: true)
  expected = List.filled_by(4000, at => u32(if at < 3000 { at } else { 3200 + 201 * (at - 3000) }))
  expect numbers(names) == expected and expected.last() == 203_999

  var loaded = load_names(names, seed: 7)
  expect numbers(loaded) == expected
  for symbol in names.symbols() { expect reads_back(loaded, symbol.number, names.name(symbol)) }
  expect names.intern("new").number == 204_000 and loaded.intern("new").number == 204_000
}

test "the numbers of a thousand forgotten scores stay unused after loading with another seed" {
  var names = after_a_thousand_scores(keeps_a_name_after_each: false)
  var loaded = load(names, seed: 7)
  expect names.intern("new").number == 203_000 and loaded.intern("new").number == 203_000
  for number in 3000..203_000 {
    expect names.symbol_at(number) is none and loaded.symbol_at(number) is none
  }
}
