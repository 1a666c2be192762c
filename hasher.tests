test "every byte of a name affects its hash" {
  hasher = Hasher.new(0)
  for size in 1..=300 {
    var name = List.filled(size, u8('a'))
    original = hasher.hash(name)
    for at in 0..size {
      name[at] = 'b'
      expect hasher.hash(name) != original
      name[at] = 'a'
    }
  }
}

test "the size of a name affects its hash" {
  hasher = Hasher.new(0)
  zeros = [u8(0); 100]
  expect Set.of(List.filled_by(101, size => hasher.hash(zeros[..size]))).size == 101
}

test "the seed affects the hash" {
  name = each("", "alto", "\\begin-crescendo-poco-a-poco", "\\begin-crescendo".repeat(3))
  expect Hasher.new(0).hash(name) != Hasher.new(1).hash(name)
}

test "numbered names spread over a table as random ones would" {
  hasher = Hasher.new(each(0, 1, u64.max_value()))
  (prefix, suffix) = each(
    ("", ""),
    ("voice", ""),
    ("second-violin-desk-", ""),
    ("", ".divisi.upper"),
    ("first-violin-no-", ".divisi.upper.muted"),
    ("parts/winds/second-movement/andante-con-moto/", ""),
  )
  var homes = Set<u32>()
  for number in 0..4096 { homes.add(hasher.hash("{prefix}{number}{suffix}") % 8192) }

  // Random hashes would hit 3,223 different places, with a standard deviation of 21.
  expect 3223 - 100 < homes.size < 3223 + 100
}

// A large table takes its positions from the middle bits too, and its tags from the high ones.
test "every bit of the hash is set for about half of a run of numbered names" {
  hasher = Hasher.new(each(0, 1))
  size = each(4, 15, 16, 40, 41, 100)
  hashes = List.filled_by(4096, number => hasher.hash(number.zero_pad(size)))

  // For random hashes, the standard deviation would be 32.
  for bit in 0..32 {
    expect 2048 - 160 < hashes.count(hash => ((hash >> bit) & 1) == 1) < 2048 + 160
  }
}

// Otherwise, shuffling a name's parts would make any number of names that collide for every seed.
test "the order of a name's parts affects its hash" {
  hasher = Hasher.new(0)
  part_size = each(4, 8, 16)
  var parts = List.filled_by(each(2..=6), number => number.zero_pad(part_size))
  original = hasher.hash(parts.join(""))

  later = each(1..parts.size)
  parts.swap(each(0..later), later)
  expect hasher.hash(parts.join("")) != original
}

// A word that equals its key makes a product 0, whatever the other word is.
test "names that were made to collide for one seed don't for another" {
  known = Hasher.new(0)
  (size, key_at, key) = each(
    (15, 7, known.high_key),
    (32, 16, known.low_key),
    (32, 24, known.high_key),
    (64, 48, known.low_key),
  )
  names = List.filled_by(100, number => {
    var name = List.filled(size, u8(number))
    name.store_le64(key_at, key)
    name
  })

  other = Hasher.new(1)
  expect Set.of(names.map(name => known.hash(name))).size == 1
  expect Set.of(names.map(name => other.hash(name))).size == names.size
}

fn padded_names(size: Size, padding: Ascii) -> List<Text> {
  List.filled_by(4096, number => "voice{number}".pad_end(size, padding))
}

// Random hashes would give 4,096 names 3,223 of 8,192 places, with a standard deviation of 21.
fn home_count(hasher: Hasher, names: [Text]) -> Size {
  Set.of(names.map(name => hasher.hash(name) % 8192)).size
}

test "padded names spread over a table with seeds that look like any other" {
  seed: u64 = each(0x61c8_8646_80b5_83eb, 0xc391_0c8d_016b_07d6, 0x4059_09f1_d392_32f5)
  names = padded_names(each(24, 32, 40, 41, 64, 100), each('\0', ' '))
  expect 3223 - 100 < home_count(Hasher.new(seed), names) < 3223 + 100
}
