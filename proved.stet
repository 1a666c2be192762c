// The rules that span several calls. Each is a function that makes those calls, as a user would,
// and is proved for every interner and all names. The package's users can't import this file.

import ./interner { Full, Interner, Mark, Symbol }

// Something that a user does. Taking a mark changes nothing, and the mark here can be any at all:
// old, new or another interner's.
pub type Step = intern(List<u8>) | roll_back(Mark)

// Two symbols are equal exactly when their names are, whatever is interned or refused in between.
pub fn get_equal_symbols(
  edit names: Interner,
  first: [u8],
  between: [List<u8>],
  second: [u8],
) -> Bool fails Full {
  claim if succeeds { result == (first == second) }

  symbol = names.intern(first)
  intern_those_that_fit(edit names, between)
  names.intern(second) == symbol
}

// A symbol gives back its name, whatever is interned or refused after it.
pub fn read_back_later(edit names: Interner, name: [u8], later: [List<u8>]) -> List<u8> fails Full {
  claim if (old names).has_room_for(name) { succeeds }
  claim if succeeds { result == name }

  symbol = names.intern(name)
  intern_those_that_fit(edit names, later)
  copy names.name(symbol)
}

// A name that was accepted is always found and never refused, even once the interner is full.
pub fn is_still_known(edit names: Interner, name: [u8], later: [List<u8>]) -> Bool fails Full {
  claim if (old names).has_room_for(name) { succeeds }
  claim if succeeds { result }

  symbol = names.intern(name)
  intern_those_that_fit(edit names, later)
  if names.find(name) != symbol { return false }
  again = names.intern(name) catch _ { return false }
  again == symbol
}

// Two held symbols are equal exactly when their names are, whatever has been rolled back.
pub proof fn held_symbols_are_equal_as_names_are(names: Interner, first: Symbol, second: Symbol) {
  require names.holds(first), names.holds(second)
  claim (first == second) == (names.name(first) == names.name(second))
}

// Reading a held symbol's name never panics.
pub fn read_held(names: Interner, symbol: Symbol) -> [u8] {
  require names.holds(symbol)
  claim never panics

  names.name(symbol)
}

// Only a rollback to a mark from before a name can forget it. Until then it keeps its symbol, is
// found and reads back the same.
pub fn is_kept(edit names: Interner, symbol: Symbol, later: [Step]) -> Bool {
  require names.holds(symbol)
  claim if spares(later, symbol.number) { result }

  name = copy names.name(symbol)
  take_steps(edit names, later)
  if not names.holds(symbol) { return false }
  again = names.intern(name) catch _ { return false }
  again == symbol and names.find(name) == symbol and names.name(symbol) == name
}

// Rolling back forgets a name that was stored after the mark. Its symbol never stands for a name
// again, and no name is ever given it again.
pub fn stays_forgotten(
  edit names: Interner,
  name: [u8],
  between: [Step],
  later: [Step],
  other: [u8],
) -> Bool fails Full {
  require names.find(name) is none
  claim if (old names).has_room_for(name) { succeeds }
  claim if succeeds { result }

  mark = names.mark()
  symbol = names.intern(name)
  take_steps(edit names, between)
  names.roll_back(mark)
  take_steps(edit names, later)
  if names.holds(symbol) or names.symbol_at(symbol.number) is not none { return false }
  next = names.intern(other) catch _ { return true }
  next != symbol
}

// Rolling back a score leaves just the names, the symbols and the room that there were before it.
pub fn read_and_forget(edit names: Interner, score: [List<u8>]) {
  claim names.names() == (old names).names() and names.starts_with(old names)
  claim names.size() == (old names).size() and names.store_size() == (old names).store_size()

  mark = names.mark()
  intern_those_that_fit(edit names, score)
  names.roll_back(mark)
}

fn take_steps(edit names: Interner, steps: [Step]) {
  claim names.next_number() >= (old names).next_number()

  // A number that had been given is held only by the name that had it, at the same index.
  claim every index in 0..names.size() {
    if names.number_at(index) < (old names).next_number() { has_same(old names, names, index) }
  }

  claim every index in 0..(old names).size() {
    if spares(steps, (old names).number_at(index)) { has_same(old names, names, index) }
  }

  for step in steps {
    invariant names.next_number() >= (old names).next_number()
    invariant every index in 0..names.size() {
      if names.number_at(index) < (old names).next_number() { has_same(old names, names, index) }
    }

    match step {
      :intern(token) => {
        _ = names.intern(token) catch _ { continue }
      }
      :roll_back(mark) => names.roll_back(mark)
    }
  }
}

// Whether each rollback is to a mark that was taken after this number was given.
spec fn spares(steps: [Step], number: Int) -> Bool {
  every step in steps {
    if step is :roll_back(mark) { number < mark.next_number() }
  }
}

spec fn has_same(before: Interner, after: Interner, index: Size) -> Bool {
  index < before.size()
    and index < after.size()
    and after.number_at(index) == before.number_at(index)
    and after.names()[index] == before.names()[index]
}

fn intern_those_that_fit(edit names: Interner, tokens: [List<u8>]) {
  claim names.starts_with(old names) and names.next_number() >= (old names).next_number()
  claim every index in (old names).size()..names.size() {
    names.number_at(index) >= (old names).next_number()
  }

  for token in tokens {
    _ = names.intern(token) catch _ { continue }
  }
}
