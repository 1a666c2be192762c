// What the tests and the scripts share.

import interner { Interner }

pub const last_number = 4_294_967_295

// A program's form of `expect`.
pub fn check(holds: Bool, rule: Str) {
  if not holds { panic("broken: {rule}") }
}

// The numbers of the held symbols.
pub fn numbers(names: Interner) -> List<u32> { names.symbols().map(symbol => symbol.number) }

pub fn reads_back(names: Interner, number: Int, name: [u8]) -> Bool {
  names.symbol_at(number) is some(symbol) and names.name(symbol) == name
}

// Each counter has a different name, of 5 to 100 bytes.
pub fn varied_name(counter: Int) -> Text { counter.to_radix(36, 5).pad_end(5 + counter % 96, '-') }
