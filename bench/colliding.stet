// Makes up names that all have one hash with the default seed, for timing and testing.

pub type Key = low | high

// The hasher's keys for seed 0. A word that equals its key hides the word beside it.
const low_key: u64 = 0xa260_28b9_7bdd_cd2f
const high_key: u64 = 0xae78_1eaa_61f9_e534

pub type NameSize = Int where it == 15 or it == 40 or (it >= 32 and it % 16 == 0)

// The name's last two words cancel a key and hide the counter. With the low key, the names differ
// in their last bytes, so comparing them takes the longest. A name of 15 bytes always cancels the
// high key, since its low word has its size.
pub fn colliding_name(size: NameSize, counter: u32, cancels: Key = :low) -> List<u8> {
  var name = List.filled(size, u8('a'))
  if size == 15 or cancels is :high {
    name.store_le32(size - 12, counter)
    name.store_le64(size - 8, high_key)
  } else {
    name.store_le64(size - 16, low_key)
    name.store_le32(size - 4, counter)
  }

  name
}
