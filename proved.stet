// The rules that span several calls. Each is a function that makes those calls, as a user would,
// and is proved for every interner and all names. The package's users can't import this file.
//
// By their numbers in NOTES.md, these functions carry the rules:
//
//     1  equal symbols     held_symbols_are_equal_as_names_are
//     2  a held name       is_kept, read_held
//     3  a forgotten one   stays_forgotten
//     5  rolling back      read_and_forget
//     6  loading           load_held_names, load, stays_unused_after_loading
//
// What one call does is claimed in interner.stet. That includes rule 4, on refusals, and that the
// symbol that `intern` or `intern_as` returns is held and has the name that it was given.

import ./interner { Full, Interner, Mark, NextNumber, NumberClash, Symbol, counted_size }

// A name to intern, with the number that's chosen for it, if there is one.
pub data Token { name: List<u8>, number: u32? }

// Something that a user does. Taking a mark changes nothing, and the mark here can be any at all:
// old, new or another interner's.
pub type Step = intern(Token) | roll_back(Mark) | skip_to(NextNumber)

// Rule 1. Two held symbols are equal exactly when their names are, whatever came before.
pub proof fn held_symbols_are_equal_as_names_are(names: Interner, first: Symbol, second: Symbol) {
  require names.holds(first), names.holds(second)
  claim (first == second) == (names.name(first) == names.name(second))
}

// Rule 2. Only a rollback to a mark from before a name can forget it. Until then it keeps its
// symbol, is found, reads back the same and is never refused, even once the interner is full.
pub fn is_kept(edit names: Interner, symbol: Symbol, later: [Step]) -> Bool {
  require names.holds(symbol)
  claim if spares(later, symbol.number) { result }

  name = copy names.name(symbol)
  take_steps(edit names, later)
  if not stands_for(names, symbol, name) { return false }
  again = names.intern(name) catch _ { return false }
  again == symbol and stands_for(names, symbol, name)
}

// Rule 2. Reading a held symbol's name never panics.
pub fn read_held(names: Interner, symbol: Symbol) -> [u8] {
  require names.holds(symbol)
  claim never panics

  names.name(symbol)
}

// Rule 3. Rolling back forgets a name that was stored after the mark. Its symbol never stands for a
// name again, and no name is ever given it again.
pub fn stays_forgotten(
  edit names: Interner,
  token: Token,
  between: [Step],
  later: [Step],
  other: Token,
) -> Bool fails Full | NumberClash {
  require names.find(token.name) is none
  claim if fits(old names, token) { succeeds }
  claim if succeeds { result }

  mark = names.mark()
  symbol = intern(edit names, token)
  take_steps(edit names, between)
  names.roll_back(mark)
  take_steps(edit names, later)
  if names.holds(symbol) or names.symbol_at(symbol.number) is not none { return false }
  next = intern(edit names, other) catch _ { return true }
  next != symbol
}

// Rule 5. Rolling back a score leaves just the names, the symbols and the room that there were
// before it, unless the score itself rolls back further than that.
pub fn read_and_forget(edit names: Interner, score: [Step]) {
  proved require spares(score, names.next_number() - 1)
  claim names.names() == (old names).names() and names.starts_with(old names)
  claim names.size() == (old names).size() and names.store_size() == (old names).store_size()

  mark = names.mark()
  take_steps(edit names, score)
  names.roll_back(mark)
}

// Rule 6. Loading the held names with their numbers is never refused, whatever the seeds and the
// gaps. The new interner has just those numbers, and each reads back the name that it had.
pub fn load_held_names(saved: Interner, seed: u64) -> Interner fails Full | NumberClash {
  claim succeeds
  claim if succeeds { result.size() == saved.size() and result.starts_with(saved) }
  claim if succeeds {
    every symbol: Symbol {
      result.holds(symbol) == saved.holds(symbol)
        and if saved.holds(symbol) { result.name(symbol) == saved.name(symbol) }
    }
  }

  var loaded = Interner(saved.max_names, saved.max_store_size, seed)
  for at, symbol in saved.symbols() {
    invariant loaded.size() == at and saved.starts_with(loaded)
    invariant loaded.next_number() == if at == 0 { 0 } else { saved.number_at(at - 1) + 1 }

    // Each name is new, its number is available, and there's room for it as there was before.
    prove saved.name(symbol) == saved.names()[at]
    prove loaded.names() == saved.names()[..at]
    prove not loaded.names().has(saved.names()[at])
    prove symbol.number >= loaded.next_number()
    proof counted_in_order(saved.names(), at)
    _ = loaded.intern_as(saved.name(symbol), symbol.number)
  }

  loaded
}

// Rule 6. Going on from the saved next number then changes no name, and leaves the same numbers to
// give.
pub fn load(saved: Interner, seed: u64) -> Interner fails Full | NumberClash {
  claim succeeds
  claim if succeeds { result.next_number() == saved.next_number() }
  claim if succeeds { result.size() == saved.size() and result.starts_with(saved) }
  claim if succeeds {
    every symbol: Symbol {
      result.holds(symbol) == saved.holds(symbol)
        and if saved.holds(symbol) { result.name(symbol) == saved.name(symbol) }
    }
  }

  var loaded = load_held_names(saved, seed)
  loaded.skip_to(saved.next_number())
  loaded
}

// Rule 6. A number that was forgotten or skipped before the saving never stands for a name after
// loading.
pub fn stays_unused_after_loading(saved: Interner, seed: u64, number: u32, later: [Step]) -> Bool
    fails Full | NumberClash {
  claim succeeds
  claim if succeeds and number < saved.next_number() and not saved.has_number(number) { result }

  var loaded = load(saved, seed)
  take_steps(edit loaded, later)
  loaded.symbol_at(number) is none
}

// The rest are helpers, and carry no rule of their own.

// A name and those before it take no more room than all of them do.
proof fn counted_in_order(names: [List<u8>], at: Int) {
  require 0 <= at < names.size
  claim names[..at].sum(counted_size) + counted_size(names[at]) <= names.sum(counted_size)
}

fn stands_for(names: Interner, symbol: Symbol, name: [u8]) -> Bool {
  names.holds(symbol) and names.find(name) == symbol and names.name(symbol) == name
}

fn intern(edit names: Interner, token: Token) -> Symbol fails Full | NumberClash {
  claim if succeeds { names.holds(result) and names.name(result) == token.name }
  claim names.starts_with(old names) and names.next_number() >= (old names).next_number()
  claim every index in (old names).size()..names.size() {
    names.number_at(index) >= (old names).next_number()
  }

  number = token.number else return names.intern(token.name)
  names.intern_as(token.name, number)
}

// Whether there's room for a new name, and any number that's chosen for it is available.
spec fn fits(names: Interner, token: Token) -> Bool {
  names.has_room_for(token.name)
    and if token.number is some(number) { number >= names.next_number() }
}

fn take_steps(edit names: Interner, steps: [Step]) {
  claim names.next_number() >= (old names).next_number()

  // A number that had been given is held only by the name that had it, at the same index.
  claim every index in 0..names.size() {
    if names.number_at(index) < (old names).next_number() { has_same(old names, names, index) }
  }

  claim every index in 0..(old names).size() {
    if spares(steps, (old names).number_at(index)) { has_same(old names, names, index) }
  }

  for step in steps {
    invariant names.next_number() >= (old names).next_number()
    invariant every index in 0..names.size() {
      if names.number_at(index) < (old names).next_number() { has_same(old names, names, index) }
    }

    match step {
      :intern(token) => {
        _ = intern(edit names, token) catch _ { continue }
      }
      :roll_back(mark) => names.roll_back(mark)
      :skip_to(number) => names.skip_to(number)
    }
  }
}

// Whether each rollback is to a mark that was taken after this number was given.
spec fn spares(steps: [Step], number: Int) -> Bool {
  every step in steps {
    if step is :roll_back(mark) { number < mark.next_number() }
  }
}

spec fn has_same(before: Interner, after: Interner, index: Size) -> Bool {
  index < before.size()
    and index < after.size()
    and after.number_at(index) == before.number_at(index)
    and after.names()[index] == before.names()[index]
}
