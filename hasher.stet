// Hashes names 16 bytes at a time, by multiplying two words and folding the product in half. It
// isn't cryptographic.
//
// Each word is first combined with a key that comes from the seed. A word that equals its key
// *cancels* it: the product is 0, and names that differ only in the other word collide. So a key
// never looks like text or padding, whatever the seed, as proofs/hasher.stet shows.

part proofs/hasher

import splitmix
import ./cell { ShortCell, is_medium, is_short, middle_word_at }

// `multiplier` is a field only so that tests can set it to 0, which gives every name the same hash.
// No seed can do that.
pub data Hasher { low_key: u64, high_key: u64, multiplier: u64 = splitmix.increment }

pub fn Hasher.new(seed: u64) -> Hasher {
  var state = seed
  low_key = key_from(splitmix.next(edit state))
  high_key = key_from(splitmix.next(edit state))
  Hasher { low_key, high_key }
}

const top_bits: u64 = 0xc0c0_c0c0_c0c0_c0c0
const unlike_text: u64 = 0x8040_0080_40c0_c000

// A byte's top two bits say whether it's ASCII, starts a longer character or goes on with one. A
// key has them in an order that no text has, and its other 48 bits are random.
fn key_from(bits: u64) -> u64 { (bits & ~top_bits) | unlike_text }

pub fn Hasher.hash(self, name: [u8]) -> u32 {
  if is_short(name.size) { return @hash_short(ShortCell.of(name)) }
  if is_medium(name.size) { @hash_medium(name) } else { @hash_long(name) }
}

// Hashes a short name that's already in its cell.
pub inline fn Hasher.hash_short(self, cell: ShortCell) -> u32 {
  @finish(@mix(0, cell.low, cell.high))
}

// The two ends, and then the middle with the size.
pub inline fn Hasher.hash_medium(self, name: [u8]) -> u32 {
  require is_medium(name.size)

  ends = @mix_block(@mix_block(0, name, 0), name, name.size - 16)
  @finish(@mix(ends, name.load_le64(middle_word_at(name)), u64(name.size)))
}

pub inline fn Hasher.hash_long(self, name: [u8]) -> u32 {
  require name.size >= 16

  // The last block may overlap the one before it, so there's never a partial one.
  last = name.size - 16
  var state = u64(name.size)
  for at in 0..last by 16 { state = @mix_block(state, name, at) }
  @finish(@mix_block(state, name, last))
}

inline fn Hasher.mix_block(self, state: u64, name: [u8], at: Size) -> u64 {
  require at + 16 <= name.size

  @mix(state, name.load_le64(at), name.load_le64(at + 8))
}

// Adds two words to `state`, which is the hash of the words before them. The state can have any
// value, so if it were part of a factor, it could cancel even plain text. That's why it joins after
// the product. The multiplier is odd, so no later word can erase it.
inline fn Hasher.mix(self, state: u64, low: u64, high: u64) -> u64 {
  (state ^ fold(low ^ @low_key, high ^ @high_key)) *% @multiplier
}

// A last round spreads out names that differ only by a counter. They'd otherwise cluster if the
// word beside it came close to its key.
fn Hasher.finish(self, state: u64) -> u32 { u32(((state ^ (state >> 32)) *% @multiplier) >> 32) }

fn fold(a: u64, b: u64) -> u64 { (a *% b) ^ a.mul_high(b) }
