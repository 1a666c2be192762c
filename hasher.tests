import random
import ./bench/colliding { NameSize, colliding_name }

test "every byte of a name affects its hash" {
  hasher = Hasher.new(0)
  for size in 1..=300 {
    var name = List.filled(size, u8('a'))
    original = hasher.hash(name)
    for at in 0..size {
      name[at] = 'b'
      expect hasher.hash(name) != original
      name[at] = 'a'
    }
  }
}

test "the size of a name affects its hash" {
  hasher = Hasher.new(0)
  zeros = [u8(0); 100]
  expect Set.of(List.filled_by(101, size => hasher.hash(zeros[..size]))).size == 101
}

test "the seed affects the hash" {
  name = each("", "alto", "\\begin-crescendo-poco-a-poco", "\\begin-crescendo".repeat(3))
  expect Hasher.new(0).hash(name) != Hasher.new(1).hash(name)
}

test "numbered names spread over a table as random ones would" {
  hasher = Hasher.new(each(0, 1, u64.max_value()))
  (prefix, suffix) = each(
    ("", ""),
    ("voice", ""),
    ("second-violin-desk-", ""),
    ("", ".divisi.upper"),
    ("first-violin-no-", ".divisi.upper.muted"),
    ("parts/winds/second-movement/andante-con-moto/", ""),
  )
  var homes = Set<u32>()
  for number in 0..4096 { homes.add(hasher.hash("{prefix}{number}{suffix}") % 8192) }

  // Random hashes would hit 3,223 different places, with a standard deviation of 21.
  expect 3223 - 100 < homes.size < 3223 + 100
}

// A large table takes its positions from the middle bits too, and its tags from the high ones.
test "every bit of the hash is set for about half of a run of numbered names" {
  hasher = Hasher.new(each(0, 1))
  size = each(4, 15, 16, 40, 41, 100)
  hashes = List.filled_by(4096, number => hasher.hash(number.zero_pad(size)))

  // For random hashes, the standard deviation would be 32.
  for bit in 0..32 {
    expect 2048 - 160 < hashes.count(hash => ((hash >> bit) & 1) == 1) < 2048 + 160
  }
}

// Otherwise, shuffling a name's parts would make any number of names that collide for every seed.
test "the order of a name's parts affects its hash" {
  hasher = Hasher.new(0)
  part_size = each(4, 8, 16)
  var parts = List.filled_by(each(2..=6), number => number.zero_pad(part_size))
  original = hasher.hash(parts.join(""))

  later = each(1..parts.size)
  parts.swap(each(0..later), later)
  expect hasher.hash(parts.join("")) != original
}

// A word that equals its key makes a product 0, whatever the other word is.
test "names that were made to collide for one seed don't for another" {
  known = Hasher.new(0)
  (size, key_at, key, lost_at) = each(
    (15, 7, known.high_key, 0),
    (32, 16, known.low_key, 24),
    (32, 24, known.high_key, 20),
    (64, 48, known.low_key, 56),
  )
  names = List.filled_by(100, number => {
    var name = List.filled(size, u8('a'))
    name[lost_at] = u8(number)
    name.store_le64(key_at, key)
    name
  })

  other = Hasher.new(1)
  expect Set.of(names.map(name => known.hash(name))).size == 1
  expect Set.of(names.map(name => other.hash(name))).size == names.size
}

fn padded_names(size: Size, padding: Ascii) -> List<Text> {
  List.filled_by(4096, number => "voice{number}".pad_end(size, padding))
}

// Random hashes would give 4,096 names 3,223 of 8,192 places, with a standard deviation of 21.
fn home_count(hasher: Hasher, names: [Text]) -> Size {
  Set.of(names.map(name => hasher.hash(name) % 8192)).size
}

test "padded names spread over a table with seeds that look like any other" {
  seed: u64 = each(0x61c8_8646_80b5_83eb, 0xc391_0c8d_016b_07d6, 0x4059_09f1_d392_32f5)
  names = padded_names(each(24, 32, 40, 41, 64, 100), each('\0', ' '))
  expect 3223 - 100 < home_count(Hasher.new(seed), names) < 3223 + 100
}

// Undoes `splitmix.mix`.
fn unmix(mixed: u64) -> u64 {
  a = (mixed ^ (mixed >> 31) ^ (mixed >> 62)) *% 0x3196_42b2_d24d_8ec3
  b = (a ^ (a >> 27) ^ (a >> 54)) *% 0x96de_1b17_3f11_9089
  b ^ (b >> 30) ^ (b >> 60)
}

type Key = low | high

// A random seed would never be a bad one, so this works back from the bits that a key is drawn as.
fn seed_that_draws(key: Key, bits: u64) -> u64 {
  unmix(bits) -% splitmix.increment *% (if key is :low { 1 } else { 2 })
}

test "a seed can be found for any draw" (bits: u64) {
  var low = seed_that_draws(:low, bits), high = seed_that_draws(:high, bits)
  _ = splitmix.next(edit high)
  expect splitmix.next(edit low) == bits and splitmix.next(edit high) == bits
}

// Fields of one size, each with the same text around its counter.
fn ordinary_names(edit rng: random.Rng) -> List<List<u8>> {
  text = any_of(["", "voice", "second-violin-desk-", "флейта-", "第一小提琴", "𝄞𝄐é"], edit rng)
  (before, after) = if rng.chance(0.5) { (text, "") } else { ("", text) }
  padding: u8 = any_of([0, ' ', '0', '-', 0xff], edit rng)
  (left, right) = (rng.below(3) * rng.below(20), rng.below(3) * rng.below(20))
  spelling = rng.below(4)
  List.filled_by(1024, number => {
    counter = match spelling {
      0 => number.zero_pad(4).into_bytes()
      1 => number.hex(16).into_bytes()
      2 => copy u64(number).le_bytes()[..]
      else => copy u32(number).be_bytes()[..]
    }

    concat([List.filled(left, padding), before, counter, after, List.filled(right, padding)])
  })
}

fn any_of<T: Copy>(choices: [T], edit rng: random.Rng) -> T { choices[rng.below(choices.size)] }

// Every word of a name that the hash might read.
fn words_of(name: [u8]) -> List<u64> {
  if is_short(name.size) { return [ShortCell.of(name).low, ShortCell.of(name).high] }
  List.filled_by(name.size - 7, at => name.load_le64(at))
}

// Multiplying by one of these loses or barely mixes the other factor's bits.
fn poor_factor(edit rng: random.Rng) -> u64 {
  any_of(
    [
      0,
      u64.max_value(),
      1 << rng.below(64),
      u64.max_value() / any_of<u64>([3, 5, 15, 17, 255, 257], edit rng),
    ],
    edit rng,
  )
}

test "no seed crowds text, counters or padded fields, even one that's aimed at them" (draw: u64) {
  var rng = random.new(draw)
  names = ordinary_names(edit rng)
  bits = any_of(words_of(names[0]), edit rng) ^ poor_factor(edit rng)
  hasher = Hasher.new(seed_that_draws(any_of(Key.all, edit rng), bits))

  // Random hashes would hit 806 different places, with a standard deviation of 11.
  expect Set.of(names.map(name => hasher.hash(name) % 2048)).size > 700
}

// This seed's key leaves "voice" as a factor with only nine bits set.
test "a counter spreads over a table even if it's multiplied by very few bits" {
  hasher = Hasher.new(716_853_896_071_605_028)
  names = List.filled_by(1024, number => concat(["voice", u64(number).le_bytes()]))
  expect Set.of(names.map(name => hasher.hash(name) % 2048)).size > 700
}

// Otherwise a change to the hash would leave bench/hostile.stet timing harmless names.
test "the names that the README's worst times are for all have one hash" {
  size: NameSize = each(15, 32, 40, 64, 208)
  names = List.filled_by(300, number => colliding_name(size, u32(1000 * number)))
  expect Set.of(names).size == names.size
  expect Set.of(names.map(name => Hasher.new(0).hash(name))).size == 1
}
