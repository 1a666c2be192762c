// Makes up names that all have one hash with the default seed, for timing and testing.

// The hasher's keys for seed 0. A word that equals its key hides the word beside it.
const low_key: u64 = 0xa260_28b9_7bdd_cd2f
const high_key: u64 = 0xae78_1eaa_61f9_e534

pub type NameSize = Int where it == 15 or it == 40 or (it >= 32 and it % 16 == 0)

// The names differ as near their ends as they can, so that comparing them takes the longest.
pub fn colliding_name(size: NameSize, number: u32) -> List<u8> {
  var name = List.filled(size, u8('a'))
  if size == 15 {
    name.store_le32(3, number)
    name.store_le64(7, high_key)
  } else {
    name.store_le64(size - 16, low_key)
    name.store_le32(size - 4, number)
  }

  name
}
