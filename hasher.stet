// Hashes names 16 bytes at a time, by multiplying two words and folding the product in half. It
// isn't cryptographic.

part proofs/hasher

import splitmix
import ./cell { ShortCell, is_medium, is_short, middle_word_at }

pub data Hasher { low_key: u64, high_key: u64, multiplier: u64 }

pub fn Hasher.new(seed: u64) -> Hasher {
  var state = seed
  low_key = splitmix.next(edit state)
  high_key = splitmix.next(edit state)
  Hasher { low_key, high_key, multiplier: splitmix.increment }
}

pub fn Hasher.hash(self, name: [u8]) -> u32 {
  if is_short(name) { return @hash_short(ShortCell.of(name)) }
  if is_medium(name) { @hash_medium(name) } else { @hash_long(name) }
}

// Hashes a short name that's already in its cell.
pub inline fn Hasher.hash_short(self, cell: ShortCell) -> u32 {
  @finish(fold(cell.low ^ @low_key, cell.high ^ @high_key))
}

// The two ends are mixed side by side, and then with each other and the middle.
pub inline fn Hasher.hash_medium(self, name: [u8]) -> u32 {
  require is_medium(name)

  start = @mix_block(@high_key, name, 0) ^ u64(name.size)
  end = @mix_block(@high_key, name, name.size - 16)
  @finish(fold(start ^ name.load_le64(middle_word_at(name)), end))
}

pub inline fn Hasher.hash_long(self, name: [u8]) -> u32 {
  require name.size >= 16

  // The last block may overlap the one before it, so there's never a partial one.
  last = name.size - 16
  var state = @high_key
  for at in 0..last by 16 { state = @mix_block(state, name, at) }
  @finish(@mix_block(state, name, last) ^ u64(name.size))
}

inline fn Hasher.mix_block(self, state: u64, name: [u8], at: Size) -> u64 {
  require at + 16 <= name.size

  fold(name.load_le64(at) ^ @low_key, name.load_le64(at + 8) ^ state)
}

// A second round spreads out names that differ only by a counter, which would otherwise cluster.
fn Hasher.finish(self, state: u64) -> u32 { u32((state *% @multiplier) >> 32) }

fn fold(a: u64, b: u64) -> u64 { (a *% b) ^ a.mul_high(b) }
