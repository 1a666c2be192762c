// The 16 bytes in which an entry keeps its name. A short name is in the cell itself, and for a long
// one the cell says where it is in the byte store.
//
//     short   | the name, padded with zeros (15 bytes)   | size |
//     long    | start (8 bytes)      | size (7 bytes)    | 0xff |

pub const max_short_size = 15

const tag_at = 15
const long_tag: u8 = 0xff

// The tag is the top byte of the second word.
const tag_shift = 56

pub type Cell { pub readonly bytes: [u8; 16] }

pub fn is_short(name: [u8]) -> Bool { name.size <= max_short_size }

// The cell includes the size, so names that differ only by zeros at the end get different cells.
pub inline fn Cell.short(name: [u8]) -> Cell {
  require is_short(name)
  tested claim result.name([]) == name

  // Two loads that may overlap cover the name, with no loop and no read past its end.
  size = name.size
  tag = u64(size) << tag_shift
  if size >= 8 {
    // This takes two shifts because one of 64 bits isn't allowed.
    rest = (name.load_le64(size - 8) >> 8) >> (8 * (max_short_size - size))
    Cell.of_words(name.load_le64(0), rest | tag)
  } else if size >= 4 {
    end = u64(name.load_le32(size - 4)) << (8 * (size - 4))
    Cell.of_words(u64(name.load_le32(0)) | end, tag)
  } else {
    Cell.of_words(name.load_le64_padded(), tag)
  }
}

// Refers to the name at `store[start..start + size]`.
pub fn Cell.long(start: Size, size: Size) -> Cell {
  require size < 1 << tag_shift

  Cell.of_words(u64(start), u64(size) | (u64(long_tag) << tag_shift))
}

fn Cell.of_words(low: u64, high: u64) -> Cell {
  var bytes = [u8(0); 16]
  bytes.store_le64(0, low)
  bytes.store_le64(8, high)
  Cell { bytes }
}

pub fn Cell.low(self) -> u64 { @bytes.load_le64(0) }
pub fn Cell.high(self) -> u64 { @bytes.load_le64(8) }

// Borrows the name, from the cell if it's short and otherwise from the store that it was put in.
pub fn Cell.name(self, store: [u8]) -> [u8] {
  require not @is_long() or @long_size() <= store.size - @long_start()

  if not @is_long() { return @bytes[..@bytes[tag_at]] }
  store[@long_start()..@long_start() + @long_size()]
}

fn Cell.is_long(self) -> Bool { @bytes[tag_at] == long_tag }
fn Cell.long_start(self) -> Int { Int(@low()) }
fn Cell.long_size(self) -> Int { Int(@high() & ((1 << tag_shift) - 1)) }
