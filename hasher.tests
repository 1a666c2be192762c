import random
import ./bench/colliding { Key, NameSize, colliding_name }
import ./test/support/helpers { padding_seeds }

test "every byte of a name affects its hash" {
  hasher = Hasher.new(0)
  for size in 1..=300 {
    var name = List.filled(size, u8('a'))
    original = hasher.hash(name)
    for at in 0..size {
      name[at] = 'b'
      expect hasher.hash(name) != original
      name[at] = 'a'
    }
  }
}

test "the size of a name affects its hash" {
  hasher = Hasher.new(0)
  zeros = [u8(0); 100]
  expect Set.of(List.filled_by(101, size => hasher.hash(zeros[..size]))).size == 101
}

test "the seed affects the hash" {
  name = each("", "alto", "\\begin-crescendo-poco-a-poco", "\\begin-crescendo".repeat(3))
  expect Hasher.new(0).hash(name) != Hasher.new(1).hash(name)
}

// How many different positions these names would start at, in a table that's half full.
fn home_count(hasher: Hasher, names: [List<u8>]) -> Size {
  Set.of(names.map(name => hasher.hash(name) % u32(2 * names.size))).size
}

// For 4,096 names, random hashes would give 3,223, with a standard deviation of 21.
fn expect_random_spread(hasher: Hasher, name_for: fn(Int) -> Text) {
  names = List.filled_by(4096, counter => name_for(counter).into_bytes())
  expect 3223 - 100 < home_count(hasher, names) < 3223 + 100
}

// For 1,024 names, random hashes would give 806, with a standard deviation of 11. The bound is wide
// enough for a test that tries any number of seeds.
fn expect_no_crowding(hasher: Hasher, names: [List<u8>]) {
  expect names.size == 1024 and home_count(hasher, names) > 700
}

test "names with a counter spread over a table as random ones would" {
  hasher = Hasher.new(each(0, 1, u64.max_value()))
  (prefix, suffix) = each(
    ("", ""),
    ("voice", ""),
    ("second-violin-desk-", ""),
    ("", ".divisi.upper"),
    ("first-violin-no-", ".divisi.upper.muted"),
    ("parts/winds/second-movement/andante-con-moto/", ""),
  )
  expect_random_spread(hasher, counter => "{prefix}{counter}{suffix}")
}

test "padded names spread over a table, even with a seed that draws their padding for a key" {
  hasher = Hasher.new(each(padding_seeds))
  size = each(24, 32, 40, 41, 64, 100)
  padding: Ascii = each('\0', ' ')
  expect_random_spread(hasher, counter => "voice{counter}".pad_end(size, padding))
}

// A large table takes its positions from the middle bits too, and its tags from the high ones.
test "every bit of the hash is set for about half of a run of counters" {
  hasher = Hasher.new(each(0, 1))
  size = each(4, 15, 16, 40, 41, 100)
  hashes = List.filled_by(4096, counter => hasher.hash(counter.zero_pad(size)))

  // For random hashes, the standard deviation would be 32.
  for bit in 0..32 {
    expect 2048 - 160 < hashes.count(hash => ((hash >> bit) & 1) == 1) < 2048 + 160
  }
}

// Otherwise, shuffling a name's parts would make any number of names that collide for every seed.
test "the order of a name's parts affects its hash" {
  hasher = Hasher.new(0)
  part_size = each(4, 8, 16)
  var parts = List.filled_by(each(2..=6), counter => counter.zero_pad(part_size))
  original = hasher.hash(parts.join(""))

  later = each(1..parts.size)
  parts.swap(each(0..later), later)
  expect hasher.hash(parts.join("")) != original
}

// Undoes `splitmix.mix`.
fn unmix(mixed: u64) -> u64 {
  a = (mixed ^ (mixed >> 31) ^ (mixed >> 62)) *% 0x3196_42b2_d24d_8ec3
  b = (a ^ (a >> 27) ^ (a >> 54)) *% 0x96de_1b17_3f11_9089
  b ^ (b >> 30) ^ (b >> 60)
}

// A random seed would never be a bad one, so this works back from the bits that a key is drawn as.
fn seed_that_draws(key: Key, bits: u64) -> u64 {
  unmix(bits) -% splitmix.increment *% (if key is :low { 1 } else { 2 })
}

test "a seed can be found for any draw" (bits: u64) {
  var low = seed_that_draws(:low, bits), high = seed_that_draws(:high, bits)
  _ = splitmix.next(edit high)
  expect splitmix.next(edit low) == bits and splitmix.next(edit high) == bits
}

test "the padding seeds draw zeros or spaces for a key" {
  spaces: u64 = 0x2020_2020_2020_2020
  expect padding_seeds
    == [seed_that_draws(:low, 0), seed_that_draws(:high, 0), seed_that_draws(:low, spaces)]
}

// Fields of one size, each with the same text around its counter.
fn ordinary_names(edit rng: random.Rng) -> List<List<u8>> {
  text = any_of(["", "voice", "second-violin-desk-", "флейта-", "第一小提琴", "𝄞𝄐é"], edit rng)
  (before, after) = if rng.chance(0.5) { (text, "") } else { ("", text) }
  padding: u8 = any_of([0, ' ', '0', '-', 0xff], edit rng)
  (left, right) = (rng.below(3) * rng.below(20), rng.below(3) * rng.below(20))
  spelling = rng.below(4)
  List.filled_by(1024, counter => {
    spelled = match spelling {
      0 => counter.zero_pad(4).into_bytes()
      1 => counter.hex(16).into_bytes()
      2 => copy u64(counter).le_bytes()[..]
      else => copy u32(counter).be_bytes()[..]
    }

    concat([List.filled(left, padding), before, spelled, after, List.filled(right, padding)])
  })
}

fn any_of<T: Copy>(choices: [T], edit rng: random.Rng) -> T { choices[rng.below(choices.size)] }

// Every word of a name that the hash might read.
fn words_of(name: [u8]) -> List<u64> {
  if is_short(name.size) { return [ShortCell.of(name).low, ShortCell.of(name).high] }
  List.filled_by(name.size - 7, at => name.load_le64(at))
}

// Multiplying by one of these loses or barely mixes the other factor's bits.
fn poor_factor(edit rng: random.Rng) -> u64 {
  any_of(
    [
      0,
      u64.max_value(),
      1 << rng.below(64),
      u64.max_value() / any_of<u64>([3, 5, 15, 17, 255, 257], edit rng),
    ],
    edit rng,
  )
}

test "no seed crowds text, counters or padded fields, even one that's aimed at them" (draw: u64) {
  var rng = random.new(draw)
  names = ordinary_names(edit rng)
  bits = any_of(words_of(names[0]), edit rng) ^ poor_factor(edit rng)
  hasher = Hasher.new(seed_that_draws(any_of(Key.all, edit rng), bits))
  expect_no_crowding(hasher, names)
}

// This seed's key leaves "voice" as a factor with only nine bits set.
test "a counter spreads over a table even if it's multiplied by very few bits" {
  hasher = Hasher.new(716_853_896_071_605_028)
  names = List.filled_by(1024, counter => concat(["voice", u64(counter).le_bytes()]))
  expect_no_crowding(hasher, names)
}

// This also keeps a change to the hash from leaving bench/hostile.stet timing harmless names.
test "names that were made to collide for one seed all do, and none does for another" {
  size: NameSize = each(15, 32, 40, 64, 208)
  key = each(Key.all)
  spacing = each(1, 1000)
  names = List.filled_by(300, at => colliding_name(size, u32(spacing * at), key))
  expect Set.of(names.map(name => Hasher.new(0).hash(name))).size == 1
  expect Set.of(names.map(name => Hasher.new(1).hash(name))).size == names.size
}
