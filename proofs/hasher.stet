// Why no seed lets ordinary names cancel the hash's keys.

part of hasher

// A word of a name is multiplied by the next one, after each is combined with its key. If the word
// is text or padding, then whatever the seed, its factor isn't one that would lose the other's
// bits.
pub proof fn no_seed_cancels_text_or_padding(seed: u64, word: u64, padding: u8) {
  require could_be_utf8(word) or is_padded_ascii(word, padding)

  spec hasher = Hasher.new(seed)
  claim not is_lossy(word ^ hasher.low_key) and not is_lossy(word ^ hasher.high_key)

  key_is_not_cancelled(hasher.low_key, word, padding)
  key_is_not_cancelled(hasher.high_key, word, padding)
}

proof fn key_is_not_cancelled(key: u64, word: u64, padding: u8) {
  require key & top_bits == unlike_text
  require could_be_utf8(word) or is_padded_ascii(word, padding)
  claim not is_lossy(word ^ key)

  // Only each byte's top two bits matter.
  top_bits_stay_lossy(word ^ key)
  prove (word ^ key) & top_bits == (word & top_bits) ^ unlike_text
  text_is_unlike_key(word, padding)
}

proof fn top_bits_stay_lossy(factor: u64) {
  claim if is_lossy(factor) { is_lossy(factor & top_bits) }
}

proof fn text_is_unlike_key(word: u64, padding: u8) {
  require could_be_utf8(word) or is_padded_ascii(word, padding)
  claim not is_lossy((word & top_bits) ^ unlike_text)
}

// Whether a factor repeats every 16 bits. A product with 0 or with all ones always folds to the
// same value, and so does one in three with 0x5555…, one in five with 0x3333… and so on.
spec fn is_lossy(factor: u64) -> Bool { factor >> 16 == factor & 0xffff_ffff_ffff }

// True of any eight bytes from the middle of a text: a character's first byte is followed by a
// further one unless it's ASCII.
spec fn could_be_utf8(word: u64) -> Bool {
  every at in 0..7 {
    (if byte_at(word, at) < 0x80 { not is_further_byte(byte_at(word, at + 1)) })
      and (if byte_at(word, at) >= 0xc0 { is_further_byte(byte_at(word, at + 1)) })
  }
}

spec fn is_further_byte(byte: u64) -> Bool { 0x80 <= byte < 0xc0 }

spec fn is_padded_ascii(word: u64, padding: u8) -> Bool {
  every at in 0..8 { byte_at(word, at) < 0x80 or byte_at(word, at) == padding }
}

spec fn byte_at(word: u64, at: Int) -> u64 {
  require 0 <= at < 8

  (word >> (8 * at)) & 0xff
}
