// The rules that span several calls. Each is a function that makes those calls, as a user would,
// and is proved for every interner and all names. The package's users can't import this file.

import ./interner { Full, Interner, Symbol }

// Two symbols are equal exactly when their names are, whatever is interned or refused in between.
pub fn get_equal_symbols(
  edit names: Interner,
  first: [u8],
  between: [List<u8>],
  second: [u8],
) -> Bool fails Full {
  claim if succeeds { result == (first == second) }

  symbol = names.intern(first)
  intern_those_that_fit(edit names, between)
  names.intern(second) == symbol
}

// A symbol gives back its name, whatever is interned or refused after it.
pub fn read_back_later(edit names: Interner, name: [u8], later: [List<u8>]) -> List<u8> fails Full {
  claim if (old names).has_room_for(name) { succeeds }
  claim if succeeds { result == name }

  symbol = names.intern(name)
  intern_those_that_fit(edit names, later)
  copy names.name(symbol)
}

// A name that was accepted is always found and never refused, even once the interner is full.
pub fn is_still_known(edit names: Interner, name: [u8], later: [List<u8>]) -> Bool fails Full {
  claim if (old names).has_room_for(name) { succeeds }
  claim if succeeds { result }

  symbol = names.intern(name)
  intern_those_that_fit(edit names, later)
  if names.find(name) != symbol { return false }
  again = names.intern(name) catch _ { return false }
  again == symbol
}

fn intern_those_that_fit(edit names: Interner, tokens: [List<u8>]) {
  claim names.starts_with(old names)

  for token in tokens {
    _ = names.intern(token) catch _ { continue }
  }
}
