// An open-addressed hash table of cells, with linear probing. Cells are numbered in the order that
// they're added, and keep their numbers when they move.
//
// Beside the entries is a list of one-byte tags, made from their hashes. It's small enough to stay
// in the processor's cache, and 16 tags are compared at once. So a lookup goes straight to the
// right entry, even in a table that's four-fifths full.
//
// The table is never given the byte store or the hash function, so growing can't reread a name.

import masks
import ./cell { Cell }

// Positions and hashes have 32 bits, and some entries are always vacant.
pub const max_size = 1 << 31

// The number of tags that are compared at once, which is also the smallest capacity.
const window = 16

const vacant: u8 = 0

type Entry { cell: Cell, hash: u32, number: u32 }

// `tags` ends with a copy of its first window, so that a window can start at any position.
// `positions` says where in `entries` the cell with each number is now.
pub type Table { tags: List<u8>, entries: List<Entry>, positions: List<u32> }
  where entries.size >= window and tags.size == entries.size + window

pub fn Table.new(capacity: Size = window) -> Table {
  entries = List.filled(capacity, Entry { cell: Cell.short([]), hash: 0, number: 0 })
  Table { tags: List.filled(capacity + window, vacant), entries, positions: [] }
}

pub fn Table.size(self) -> Size { @positions.size }

pub fn Table.cell(self, number: u32) -> read Cell {
  require number < @size()

  @entries[@positions[number]].cell
}

// A shortcut for `find`, which tries only the likeliest entry. It misses a few percent of the cells
// that are there, but has no loop, so the processor can run ahead while it waits for memory.
pub inline fn Table.guess(self, hash: u32, matches: fn(Cell) -> Bool) -> u32? {
  home = @start_lookup(hash)
  candidates = @tags_equal_to(tag_of(hash), home)
  if candidates == 0 { return none }

  entry = @entries[@wrap(home + candidates.trailing_zeros())]
  if matches(entry.cell) { entry.number } else { none }
}

// Returns the number of a cell that has this hash and matches. Cells with other hashes aren't
// offered to `matches`.
pub inline fn Table.find(self, hash: u32, matches: fn(Cell) -> Bool) -> u32? {
  var start = @start_lookup(hash)
  loop {
    // A cell is never beyond the first vacancy.
    vacancies = @tags_equal_to(vacant, start)
    var candidates = @tags_equal_to(tag_of(hash), start) & (vacancies ^ (vacancies -% 1))
    while candidates != 0 {
      entry = @entries[@wrap(start + candidates.trailing_zeros())]
      if entry.hash == hash and matches(entry.cell) { return entry.number }
      candidates &= candidates - 1
    }

    if vacancies != 0 { return none }
    start = @wrap(start + window)
  }
}

// Adds a cell without looking for an equal one, and returns its number.
pub fn Table.add(edit self, cell: Cell, hash: u32) -> u32 {
  require @size() < max_size

  if 5 * @size() >= 4 * @entries.size { @grow() }
  number = u32(@size())
  position = @place(Entry { cell, hash, number })
  @positions.push(position)
  number
}

fn Table.grow(edit self) {
  var larger = Table.new(2 * @entries.size)
  for at, entry in @entries {
    if @tags[at] != vacant { @positions[entry.number] = larger.place(entry) }
  }

  larger.positions = @positions.take()
  larger.positions.reserve_exact(larger.size() + 1)
  self = larger
}

// Puts an entry in the first vacancy that `find` would come to, and returns its position.
inline fn Table.place(edit self, entry: Entry) -> u32 {
  var start = @wrap(entry.hash)
  while @tags_equal_to(vacant, start) == 0 { start = @wrap(start + window) }
  at = @wrap(start + @tags_equal_to(vacant, start).trailing_zeros())

  @entries[at] = entry
  @tags[at] = tag_of(entry.hash)
  if at < window { @tags[@entries.size + at] = tag_of(entry.hash) }
  u32(at)
}

// Returns the first position for a hash. It starts to fetch the entries there, in case the tags
// have to come from memory too.
inline fn Table.start_lookup(self, hash: u32) -> Size {
  home = @wrap(hash)
  @entries[home].cell.bytes.prefetch(0)
  @entries[home].cell.bytes.prefetch(64)
  home
}

// Returns a bit for each position of the window that begins at `start`.
inline fn Table.tags_equal_to(self, tag: u8, start: Size) -> u16 {
  require start < @entries.size

  masks.bitmask_x16(offset => @tags[start + offset] == tag)
}

// The capacity is a power of two.
inline fn Table.wrap(self, position: Size) -> Size { position & (@entries.size - 1) }

// Positions come from a hash's low bits, so the tag takes the high ones. It's never `vacant`.
fn tag_of(hash: u32) -> u8 { u8(hash >> 24) | 1 }
