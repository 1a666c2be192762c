// The store, the tables and colliding hashes, which only the interner's private fields can show.
// What its users see is tested in test/, with a file for each subject.

import sim
import ./test/support/helpers { long_path }

test "only names of over 40 bytes go in the store, end to end and once each" {
  var names = Interner()
  for name in [long_path, long_path[..40], "alto", long_path + "2", long_path] {
    _ = names.intern(name)
  }

  expect names.store == "{long_path}{long_path}2".bytes
}

// A multiplier of 0 gives every name the same hash.
fn Interner.make_all_hashes_collide(edit self) { @hasher.multiplier = 0 }

test "names that differ in one byte or in size stay apart when all hashes collide" {
  var all = List<List<u8>>()
  filler: u8 = each(0, 'a', 0xff)
  for size in 0..=50 {
    all.push(List.filled(size, filler))
    for changed in 0..size {
      all.push(List.filled_by(size, at => if at == changed { filler ^ 1 } else { filler }))
    }
  }

  var names = Interner()
  names.make_all_hashes_collide()
  expect all.all(name => names.hasher.hash(name) == 0)
  symbols = all.map(name => names.intern(name))
  expect names.size() == all.size
  for at, name in all {
    expect names.intern(name) == symbols[at] and names.name(symbols[at]) == name
  }
}

// With real hashes, such names would be told apart before their bytes were compared.
test "every byte of a long name is compared when all hashes collide" {
  size = each(64, 65, 255, 256, 300)
  var names = Interner()
  names.make_all_hashes_collide()
  for changed in 0..=size {
    name = List.filled_by(size, at => if at == changed { u8('b') } else { u8('a') })
    symbol = names.intern(name)
    expect symbol.number == changed and names.find(name) == symbol and names.name(symbol) == name
  }
}

test "a long name isn't mistaken for one that it starts with, when all hashes collide" {
  text = List.filled(65_536 + 41, u8('a'))
  sizes: List<Int> = [255, 41, 256, 254, 256 + 41, 65_536 + 41, 65_536]
  var names = Interner()
  names.make_all_hashes_collide()
  for at, size in sizes + sizes {
    symbol = names.intern(text[..size])
    expect symbol.number == at % sizes.size and names.name(symbol) == text[..size]
  }
}

test "a name isn't mistaken for the cell of a long one" {
  var names = Interner()
  names.make_all_hashes_collide()
  long = names.intern(long_path)

  // These are the bytes of that name's cell: a start of 0, and an end of 41.
  lookalike: [u8; 16] = [0, 0, 0, 0, 0, 0, 0, 0, 41, 0, 0, 0, 0, 0, 0, 0]
  expect names.intern(lookalike[..each(9, 15, 16)]) != long
}

fn voice_name(counter: Int) -> Text {
  match counter % 3 {
    0 => "voice{counter}"
    1 => "second-violin-desk-{counter}"
    else => "{long_path}{counter}"
  }
}

test "symbols keep their names as the table grows" {
  var names = Interner(seed: each(0, 7))
  symbols = List.filled_by(5000, counter => names.intern(voice_name(counter)))
  for counter, symbol in symbols {
    expect names.name(symbol).utf8() == voice_name(counter)
    expect names.intern(voice_name(counter)) == symbol
  }
}

test "rolling back keeps the older names when all hashes collide and the tables have grown" {
  var names = Interner()
  names.make_all_hashes_collide()
  kept = List.filled_by(20, counter => names.intern(voice_name(counter)))
  mark = names.mark()
  store_before = copy names.store
  for counter in 20..200 { _ = names.intern(voice_name(counter)) }

  expect names.roll_back(mark) == 180 and names.store == store_before
  for counter in 0..200 { expect names.find(voice_name(counter)) == kept.get(counter) }
  for counter, symbol in kept { expect names.name(symbol).utf8() == voice_name(counter) }
}

// A guess that misses only costs time, so no claim or answer would show it.
test "a guess finds nearly every short or medium name, even in a table that's about to grow" {
  prefix = each("voice", "second-violin-desk-")
  all = List.filled_by(4096 * 4 / 5, counter => "{prefix}{counter}")
  var names = Interner(seed: each(0, 7))
  for name in all { _ = names.intern(name) }

  expect 100 * all.count(name => names.guess_index(name) is not none) >= 95 * all.size
}

test "only the few calls that double a list allocate" {
  var names = Interner(), allocating_calls = 0
  for counter in 0..5000 {
    name = voice_name(counter)
    if sim.bytes_allocated(() => { _ = names.intern(name) }) > 0 { allocating_calls += 1 }
    expect sim.bytes_allocated(() => { _ = names.intern(name) }) == 0
  }

  // The three tables, the store and the lists by index each double about ten times.
  expect 0 < allocating_calls <= 50
}

test "the seed that an interner is given affects its hashes" {
  expect Interner(seed: 1).hasher.hash("alto") != Interner(seed: 2).hasher.hash("alto")
}

// These pairs were found by search, so they'll need replacing if the hash function changes.
test "names whose real hashes collide get different symbols" {
  (first, second) = each(
    ("voice172696", "voice206028"),
    ("voice108050", "second-violin-desk-122168"),
    ("second-violin-desk-143441", "voice222642"),
    ("second-violin-desk-143753", "second-violin-desk-164287"),
    ("parts/winds/second-movement/andante/154089", "parts/winds/second-movement/andante/188559"),
  )

  var names = Interner()
  expect names.hasher.hash(first) == names.hasher.hash(second)
  symbols = [first, second, first, second].map(name => names.intern(name))
  expect symbols.map(symbol => symbol.number) == [0, 1, 0, 1]
  expect names.name(symbols[0]).utf8() == first and names.name(symbols[1]).utf8() == second
}
