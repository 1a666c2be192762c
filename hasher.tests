test "every byte of a name affects its hash" {
  hasher = Hasher.new(0)
  for size in 1..=300 {
    var name = List.filled(size, u8('a'))
    original = hasher.hash(name)
    for at in 0..size {
      name[at] = 'b'
      expect hasher.hash(name) != original
      name[at] = 'a'
    }
  }
}

test "the size of a name affects its hash" {
  hasher = Hasher.new(0)
  zeros = [u8(0); 100]
  expect Set.of(List.filled_by(101, size => hasher.hash(zeros[..size]))).size == 101
}

test "the seed affects the hash" {
  name = each("", "alto", "\\begin-crescendo-poco-a-poco", "\\begin-crescendo".repeat(3))
  expect Hasher.new(0).hash(name) != Hasher.new(1).hash(name)
}

test "numbered names spread over a table as random ones would" {
  hasher = Hasher.new(each(0, 1, u64.max_value()))
  (prefix, suffix) = each(
    ("", ""),
    ("voice", ""),
    ("second-violin-desk-", ""),
    ("", ".divisi.upper"),
    ("first-violin-no-", ".divisi.upper.muted"),
    ("parts/winds/second-movement/andante-con-moto/", ""),
  )
  var homes = Set<u32>()
  for number in 0..4096 { homes.add(hasher.hash("{prefix}{number}{suffix}") % 8192) }

  // Random hashes would hit 3,223 different places, with a standard deviation of 21.
  expect 3223 - 100 < homes.size < 3223 + 100
}
