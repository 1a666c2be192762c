// What the tests and the scripts share.

import interner { Interner }

pub const last_number = 4_294_967_295

// This has 41 bytes, so it's just long enough to go in the store.
pub const long_path = "parts/winds/second-movement/andante.score"

// Each of these draws eight bytes of padding as the random bits for one of the hash's keys: zeros
// for the low key, zeros for the high key, and spaces for the low key. If a key were just those
// bits, a padded name would cancel it.
pub const padding_seeds: [u64; 3] = [
  0x61c8_8646_80b5_83eb, 0xc391_0c8d_016b_07d6, 0x4059_09f1_d392_32f5,
]

// A program's form of `expect`.
pub fn check(holds: Bool, rule: Str) {
  if not holds { panic("broken: {rule}") }
}

// The numbers of the held symbols.
pub fn numbers(names: Interner) -> List<u32> { names.symbols().map(symbol => symbol.number) }

pub fn reads_back(names: Interner, number: Int, name: [u8]) -> Bool {
  names.symbol_at(number) is some(symbol) and names.name(symbol) == name
}

// The words with which `intern_as` refuses a name, or none if it accepts it.
pub fn refusal(edit names: Interner, name: Str, number: u32) -> Text? {
  _ = names.intern_as(name, number) catch reason { return "{reason}" }
  none
}

// A new interner with the same limits and held names, but without the saved next number.
pub fn load_names(saved: Interner, seed: u64 = 0) -> Interner {
  var loaded = Interner(saved.max_names, saved.max_store_size, seed)
  for symbol in saved.symbols() { _ = loaded.intern_as(saved.name(symbol), symbol.number) }
  loaded
}

// Each counter has a different name, of 5 to 100 bytes.
pub fn varied_name(counter: Int) -> Text { counter.to_radix(36, 5).pad_end(5 + counter % 96, '-') }
