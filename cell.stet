// The bytes in which an entry keeps its name. There's a kind of cell for each range of sizes. Short
// and medium names are in their cells, and a long one's cell says where it is in the byte store.
//
//     short    | size | padding | the name | padding |      16 bytes
//     medium   | the name | zeros | size |                  41 bytes
//     long     | start | end |                              16 bytes

const max_short_size = 15

// This is the most that five words can cover, so a medium name is hashed and compared with no loop.
const max_medium_size = 40

pub const short_cell_size = 16
pub const medium_cell_size = max_medium_size + 1
pub const long_cell_size = 16

// Which kind of cell a name of this size has. One that's neither short nor medium is long.
pub fn is_short(size: Size) -> Bool { size <= max_short_size }
pub fn is_medium(size: Size) -> Bool { max_short_size < size <= max_medium_size }

// A short cell as two words, which can stay in registers.
pub type ShortCell { pub readonly low: u64, pub readonly high: u64 }

// Multiplying by `lifts[count]` moves a word's first `count` bytes to its end, and clears the rest.
const lifts: [u64; 8] = [0, 1 << 56, 1 << 48, 1 << 40, 1 << 32, 1 << 24, 1 << 16, 1 << 8]

// The high word starts with the name's last 8 bytes, or its last 4, or all of a name that's shorter
// still. The low word ends with the bytes before those, and starts with the size, so that names
// that differ only by zeros at the end get different cells. What follows the name is a repeat, or
// zeros.
//
// A branch on a token's size is hard to predict, so sizes from 4 to 15 share four loads, which may
// overlap and never read past the name's end.
pub inline fn ShortCell.of(name: [u8]) -> ShortCell {
  require is_short(name.size)
  claim result.bytes()[0] == name.size
  claim short_name(result.bytes(), name.size) == name

  size = name.size
  if size >= 4 {
    step = second_load_at(size)
    split = size - 4 - step
    start = u64(name.load_le32(0)) | (u64(name.load_le32(step)) << 32)
    high = u64(name.load_le32(split)) | (u64(name.load_le32(size - 4)) << 32)
    ShortCell { low: (start *% lifts[split]) | u64(size), high }
  } else if size > 0 {
    high = u64(name[0]) | (u64(name[size >> 1]) << 8) | (u64(name[size - 1]) << 16)
    ShortCell { low: u64(size), high }
  } else {
    ShortCell { low: 0, high: 0 }
  }
}

// This is 4 if a short name has at least 8 bytes, and otherwise 0.
inline fn second_load_at(size: Size) -> Size { (size >> 1) & 4 }

pub fn ShortCell.bytes(self) -> [u8; short_cell_size] { two_words(@low, @high) }

pub inline fn ShortCell.equals(self, cell: [u8]) -> Bool {
  require cell.size == short_cell_size
  claim result == (cell == @bytes())

  cell.load_le64(0) == @low and cell.load_le64(8) == @high
}

pub fn short_name(cell: [u8], size: Size) -> [u8] {
  require cell.size == short_cell_size, is_short(size)

  start = 8 - (if size < 4 { 0 } else { size - 4 - second_load_at(size) })
  cell[start..start + size]
}

pub proof fn short_cell_alone_gives_back_its_name(name: [u8]) {
  require is_short(name.size)

  spec cell = ShortCell.of(name).bytes()
  claim short_name(cell, cell[0]) == name
}

// Different short names have different cells, and a lookup tells those apart.
pub proof fn short_cell_matches_only_its_name(name: [u8], other: [u8]) {
  require is_short(name.size), is_short(other.size)
  claim ShortCell.of(other).equals(ShortCell.of(name).bytes()) == (other == name)
}

pub fn medium_cell(name: [u8]) -> [u8; medium_cell_size] {
  require is_medium(name.size)
  claim result[max_medium_size] == name.size and result[..name.size] == name

  var cell = [u8(0); medium_cell_size]
  cell[..name.size].copy_from(name)
  cell[max_medium_size] = u8(name.size)
  cell
}

// Where the word is that covers what a medium name's first two and last two words leave out.
pub fn middle_word_at(name: [u8]) -> Size {
  require is_medium(name.size)

  (name.size - 8) >> 1
}

pub inline fn holds_medium(cell: [u8], name: [u8]) -> Bool {
  require cell.size == medium_cell_size, is_medium(name.size)
  claim result == (cell[max_medium_size] == name.size and cell[..name.size] == name)

  size = name.size
  if cell[max_medium_size] != size { return false }
  start = changed_bits(cell, name, 0) | changed_bits(cell, name, 8)
  end = changed_bits(cell, name, size - 16) | changed_bits(cell, name, size - 8)
  (start | changed_bits(cell, name, middle_word_at(name)) | end) == 0
}

pub proof fn medium_cell_matches_only_its_name(name: [u8], other: [u8]) {
  require is_medium(name.size), is_medium(other.size)
  claim holds_medium(medium_cell(name), other) == (other == name)
}

// Refers to the name at `store[start..end]`.
pub fn long_cell(start: Size, end: Size) -> [u8; long_cell_size] { two_words(u64(start), u64(end)) }

// Borrows a long name from the store that it was put in.
pub fn long_name(cell: [u8], store: [u8]) -> [u8] {
  require cell.size == long_cell_size, cell.load_le64(0) <= cell.load_le64(8) <= store.size

  store[Int(cell.load_le64(0))..Int(cell.load_le64(8))]
}

// This holds for a store of any size.
pub proof fn long_cell_gives_back_its_range(store: [u8], start: Size, end: Size) {
  require start <= end <= store.size
  claim long_name(long_cell(start, end), store) == store[start..end]
}

inline fn changed_bits(cell: [u8], name: [u8], at: Size) -> u64 {
  require at + 8 <= name.size <= cell.size
  claim (result == 0) == every i in at..at + 8 { cell[i] == name[i] }

  cell.load_le64(at) ^ name.load_le64(at)
}

fn two_words(low: u64, high: u64) -> [u8; 16] {
  var bytes = [u8(0); 16]
  bytes.store_le64(0, low)
  bytes.store_le64(8, high)
  bytes
}
