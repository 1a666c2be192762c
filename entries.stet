// An open-addressed hash table of cells, with linear probing. Cells are numbered in the order that
// they're added, and keep their numbers when they move.
//
// The table is never given the byte store or the hash function, so growing can't reread a name.

import ./cell { Cell }

// Positions and hashes have 32 bits, and at most half of the entries are in use.
pub const max_size = 1 << 31

const first_capacity = 16

// No cell has this number, since it's beyond max_size.
const vacant: u32 = 0xffff_ffff

// An entry has all that a lookup of a short name needs, so most take a single trip to memory.
type Entry { cell: Cell, hash: u32, number: u32 }

// `positions` says where in `entries` the cell with each number is now.
pub type Table { entries: List<Entry>, positions: List<u32> }

pub fn Table.new() -> Table {
  Table { entries: vacant_entries(first_capacity), positions: [] }
}

pub fn Table.size(self) -> Size { @positions.size }

pub fn Table.cell(self, number: u32) -> read Cell {
  require number < @size()

  @entries[@positions[number]].cell
}

// Returns the number of a cell that has this hash and matches. Cells with other hashes aren't
// offered to `matches`.
pub inline fn Table.find(self, hash: u32, matches: fn(Cell) -> Bool) -> u32? {
  mask = @entries.size - 1
  var at = Int(hash) & mask
  loop {
    entry = @entries[at]
    if entry.number == vacant { return none }
    if entry.hash == hash and matches(entry.cell) { return entry.number }
    at = (at + 1) & mask
  }
}

// Adds a cell without looking for an equal one, and returns its number.
pub fn Table.add(edit self, cell: Cell, hash: u32) -> u32 {
  require @size() < max_size

  if 2 * @size() == @entries.size { @grow() }
  number = u32(@size())
  @positions.push(place(edit @entries, Entry { cell, hash, number }))
  number
}

fn Table.grow(edit self) {
  var larger = vacant_entries(2 * @entries.size)
  for entry in @entries {
    if entry.number != vacant { @positions[entry.number] = place(edit larger, entry) }
  }

  @entries = larger
}

// Puts an entry in the first vacancy that `find` would come to, and returns its position.
fn place(edit entries: [Entry], entry: Entry) -> u32 {
  mask = entries.size - 1
  var at = Int(entry.hash) & mask
  while entries[at].number != vacant { at = (at + 1) & mask }
  entries[at] = entry
  u32(at)
}

fn vacant_entries(capacity: Size) -> List<Entry> {
  List.filled(capacity, Entry { cell: Cell.short([]), hash: 0, number: vacant })
}
