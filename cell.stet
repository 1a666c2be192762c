// The bytes in which an entry keeps its name. There's a kind of cell for each range of sizes. Short
// and medium names are in their cells, and a long one's cell says where it is in the byte store.
//
//     short    | the name, padded with zeros (15 bytes) | size |
//     medium   | the name, padded with zeros (40 bytes)                         | size |
//     long     | start (8 bytes)      | end (8 bytes)          |

pub const max_short_size = 15

// This is the most that five words can cover, so a medium name is hashed and compared with no loop.
pub const max_medium_size = 40

pub const short_cell_size = 16
pub const medium_cell_size = max_medium_size + 1
pub const long_cell_size = 16

pub fn is_short(name: [u8]) -> Bool { name.size <= max_short_size }
pub fn is_medium(name: [u8]) -> Bool { max_short_size < name.size <= max_medium_size }

// A short cell as two words, which can stay in registers.
pub type ShortCell { pub readonly low: u64, pub readonly high: u64 }

// The cell includes the size, so names that differ only by zeros at the end get different cells.
pub inline fn ShortCell.of(name: [u8]) -> ShortCell {
  require is_short(name)
  tested claim short_name(result.bytes(), name.size) == name

  // Two loads that may overlap cover the name, with no loop and no read past its end.
  size = name.size
  tag = u64(size) << 56
  if size >= 8 {
    // This takes two shifts because one of 64 bits isn't allowed.
    rest = (name.load_le64(size - 8) >> 8) >> (8 * (max_short_size - size))
    ShortCell { low: name.load_le64(0), high: rest | tag }
  } else if size >= 4 {
    end = u64(name.load_le32(size - 4)) << (8 * (size - 4))
    ShortCell { low: u64(name.load_le32(0)) | end, high: tag }
  } else {
    ShortCell { low: name.load_le64_padded(), high: tag }
  }
}

pub fn ShortCell.bytes(self) -> [u8; short_cell_size] { two_words(@low, @high) }

pub inline fn ShortCell.equals(self, cell: [u8]) -> Bool {
  require cell.size == short_cell_size

  cell.load_le64(0) == @low and cell.load_le64(8) == @high
}

pub fn short_name(cell: [u8], size: Size) -> [u8] {
  require cell.size == short_cell_size, size <= max_short_size

  cell[..size]
}

pub fn medium_cell(name: [u8]) -> [u8; medium_cell_size] {
  require is_medium(name)

  var cell = [u8(0); medium_cell_size]
  cell[..name.size].copy_from(name)
  cell[max_medium_size] = u8(name.size)
  cell
}

// Where the word is that covers what a medium name's first two and last two words leave out.
pub fn middle_word_at(name: [u8]) -> Size {
  require is_medium(name)

  (name.size - 8) >> 1
}

pub inline fn holds_medium(cell: [u8], name: [u8]) -> Bool {
  require cell.size == medium_cell_size, is_medium(name)

  size = name.size
  if cell[max_medium_size] != size { return false }
  start = changed_bits(cell, name, 0) | changed_bits(cell, name, 8)
  end = changed_bits(cell, name, size - 16) | changed_bits(cell, name, size - 8)
  (start | changed_bits(cell, name, middle_word_at(name)) | end) == 0
}

// Refers to the name at `store[start..end]`.
pub fn long_cell(start: Size, end: Size) -> [u8; long_cell_size] { two_words(u64(start), u64(end)) }

// Borrows a long name from the store that it was put in.
pub fn long_name(cell: [u8], store: [u8]) -> [u8] {
  require cell.size == long_cell_size, cell.load_le64(0) <= cell.load_le64(8) <= store.size

  store[Int(cell.load_le64(0))..Int(cell.load_le64(8))]
}

inline fn changed_bits(cell: [u8], name: [u8], at: Size) -> u64 {
  require at + 8 <= name.size <= cell.size

  cell.load_le64(at) ^ name.load_le64(at)
}

fn two_words(low: u64, high: u64) -> [u8; 16] {
  var bytes = [u8(0); 16]
  bytes.store_le64(0, low)
  bytes.store_le64(8, high)
  bytes
}
