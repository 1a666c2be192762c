// An open-addressed hash table of n-byte cells, with linear probing. A cell's *position* is where
// it is in the table, and its *index* counts the cells that were added before it and are still
// there. Several tables can share one run of indexes, and one list of `positions`, which says where
// the cell with each index is now. A table knows nothing of symbols or their numbers.
//
// Beside the entries is a list of one-byte tags, made from their hashes. It's small enough to stay
// in the processor's cache, and 16 tags are compared at once. So a lookup goes straight to the
// right entry, even in a table that's four-fifths full.
//
// On its way to a cell, a lookup passes only cells with lower indexes. So the last cell is on the
// way to no other, and removing it moves nothing and leaves no tombstone.
//
// The table is never given the byte store or the hash function, so growing can't rehash a name.

part proofs/entries

import masks

// Positions and hashes have 32 bits, and some entries are always vacant.
pub const max_size = 1 << 31

// How many tags are compared at once, which is also the smallest capacity.
const window = 16

const vacant: u8 = 0

const cache_line = 64

// A cell, its hash and its index. They're kept as bytes so that no padding is needed.
type Entry<n> { bytes: [u8; n + 8] }

fn Entry.new(cell: [u8; n], hash: u32, index: u32) -> Entry<n> {
  claim result.cell() == cell and result.hash() == hash and result.index() == index

  var bytes = [u8(0); n + 8]
  bytes[..n].copy_from(cell)
  bytes.store_le32(n, hash)
  bytes.store_le32(n + 4, index)
  Entry { bytes }
}

fn Entry.cell(self) -> [u8] { @bytes[..n] }
fn Entry.hash(self) -> u32 { @bytes.load_le32(n) }
fn Entry.index(self) -> u32 { @bytes.load_le32(n + 4) }

// `tags` ends with a copy of its first window, so that a window can start at any position.
pub type Table<n> { tags: List<u8>, entries: List<Entry<n>>, pub readonly size: Size }
  where entries.size >= window and tags.size == entries.size + window
  claim is_capacity(@entries.size)
  claim every at in 0..window { @tags[@entries.size + at] == @tags[at] }
  claim @size == used_count(@tags[..@entries.size]) and @size <= 4 * @entries.size / 5
  // A lookup can reach each entry, since it has its hash's tag, and no vacancy comes before it.
  claim every at, entry in @entries { @tags[at] == vacant or @tags[at] == tag_of(entry.hash()) }
  claim every at, entry in @entries {
    @tags[at] == vacant
      or is_reached(@tags, @entries.size, wrapped(@entries.size, entry.hash()), at)
  }
  // On its way there, it passes only entries with lower indexes.
  claim every at, entry in @entries {
    every passed in 0..@entries.size {
      if @tags[at] != vacant and is_on_way(@entries.size, entry.hash(), passed, at) {
        @entries[passed].index() < entry.index()
      }
    }
  }

// Whether the cell with this index is in this table, where `positions` says that it is.
pub spec fn Table.has(self, index: Int, positions: [u32]) -> Bool {
  0 <= index < positions.size
    and @is_used(positions[index])
    and @index_at(positions[index]) == index
}

// Whether `positions` has the position of every cell in this table.
pub spec fn Table.is_listed_in(self, positions: [u32]) -> Bool {
  every at in 0..@entries.size {
    if @is_used(at) {
      @index_at(at) < positions.size and positions[@index_at(at)] == at
    }
  }
}

// Whether this table has the cells that `before` had among its indexes, with the same hashes, and
// the other tables' positions are as they were.
pub spec fn Table.keeps(self, positions: [u32], before: Table<n>, positions_before: [u32]) -> Bool {
  positions_before.size <= positions.size and every index, was_at in positions_before {
    if before.has(index, positions_before) {
      @has(index, positions) and @entries[positions[index]] == before.entries[was_at]
    } else {
      not @has(index, positions) and positions[index] == was_at
    }
  }
}

pub spec fn Table.is_used(self, at: Int) -> Bool { 0 <= at < @entries.size and @tags[at] != vacant }

pub spec fn Table.index_at(self, at: Int) -> u32 {
  require @is_used(at)

  @entries[at].index()
}

pub spec fn Table.hash_at(self, at: Int) -> u32 {
  require @is_used(at)

  @entries[at].hash()
}

spec fn Table.has_hash(self, at: Int, hash: u32) -> Bool { @is_used(at) and @hash_at(at) == hash }

pub fn Table.new(capacity: Size = window) -> Table<n> {
  proved require is_capacity(capacity)
  claim result.entries.size == capacity and result.size == 0
  claim every at in 0..capacity { result.tags[at] == vacant }

  entries = List.filled(capacity, Entry<n> { bytes: [0; n + 8] })
  Table { tags: List.filled(capacity + window, vacant), entries, size: 0 }
}

pub fn Table.cell(self, position: u32) -> [u8] { @entries[position].cell() }

// A shortcut for `find`, which tries only the likeliest entry. It misses a few percent of the cells
// that are there, but has no loop, so the processor can run ahead while it waits for memory.
pub inline fn Table.guess(self, hash: u32, matches: fn([u8]) -> Bool) -> u32? {
  claim if result is some(index) {
    any at in 0..@entries.size {
      @is_used(at) and @index_at(at) == index and matches(@entries[at].cell())
    }
  }

  home = @start_lookup(hash)
  candidates = @tags_equal_to(tag_of(hash), home)
  if candidates == 0 { return none }

  entry = @entries[@wrap(home + candidates.trailing_zeros())]
  if matches(entry.cell()) { entry.index() } else { none }
}

// Returns the index of a cell that has this hash and matches. Cells with other hashes aren't
// offered to `matches`.
pub inline fn Table.find(self, hash: u32, matches: fn([u8]) -> Bool) -> u32? {
  claim if result is some(index) {
    any at in 0..@entries.size {
      @is_used(at) and @index_at(at) == index and matches(@entries[at].cell())
    }
  }

  claim if result is none {
    every at in 0..@entries.size {
      if @has_hash(at, hash) { not matches(@entries[at].cell()) }
    }
  }

  spec capacity = @entries.size
  home = @start_lookup(hash)
  var start = home
  proof has_vacancy(@tags, capacity, home)
  loop {
    // The windows before `start` had no vacancy and no match.
    invariant start < capacity
    invariant is_reached(@tags, capacity, home, start)
    invariant every at in 0..capacity {
      if @has_hash(at, hash) and distance(capacity, home, at) < distance(capacity, home, start) {
        not matches(@entries[at].cell())
      }
    }

    decreases capacity - distance(capacity, home, start)

    // A cell is never beyond the first vacancy.
    vacancies = @tags_equal_to(vacant, start)
    var candidates = @tags_equal_to(tag_of(hash), start) & (vacancies ^ (vacancies -% 1))
    spec offered = candidates
    proof if vacancies != 0 {
      @vacancy_ends_search(hash, start, vacancies.trailing_zeros())
    }

    prove every at in 0..capacity {
      offset = distance(capacity, start, at)
      if @has_hash(at, hash) and offset < vacancies.trailing_zeros() { has_bit(offered, offset) }
    }

    while candidates != 0 {
      // Candidates are only ever dropped, and those that were didn't match.
      invariant every offset in 0..window {
        if has_bit(candidates, offset) { has_bit(offered, offset) }
      }

      invariant every at in 0..capacity {
        offset = distance(capacity, start, at)
        if @has_hash(at, hash) and has_bit(offered, offset) and not has_bit(candidates, offset) {
          not matches(@entries[at].cell())
        }
      }

      prove @is_used(wrapped(capacity, start + candidates.trailing_zeros()))
      entry = @entries[@wrap(start + candidates.trailing_zeros())]
      if entry.hash() == hash and matches(entry.cell()) { return entry.index() }
      candidates &= candidates - 1
    }

    if vacancies != 0 { return none }
    prove is_run(@tags, capacity, home, distance(capacity, home, start) + window)
    start = @wrap(start + window)
  }
}

// Adds a cell without looking for an equal one. It gets the next index in `positions`.
pub fn Table.add(edit self, cell: [u8; n], hash: u32, edit positions: List<u32>) {
  require positions.size < max_size
  proved require @size <= positions.size and @is_listed_in(positions)
  claim @size == old @size + 1 and positions.size == old positions.size + 1
  claim @is_listed_in(positions)
  claim @keeps(positions, old self, old positions)
  claim @has(old positions.size, positions)
  claim @cell(positions[old positions.size]) == cell
    and @hash_at(positions[old positions.size]) == hash

  if @size == 4 * @entries.size / 5 { @grow(edit positions) }
  positions.push(@place(Entry(cell, hash, u32(positions.size))))
}

// Removes the cell that has the last index in `positions`.
pub fn Table.remove_last(edit self, edit positions: List<u32>) {
  proved require @is_listed_in(positions) and @has(positions.size - 1, positions)
  claim @size == old @size - 1 and positions == (old positions)[..old positions.size - 1]
  claim @is_listed_in(positions)
  claim @keeps(positions, old self, positions)

  at = positions[positions.size - 1]
  positions.truncate(positions.size - 1)
  @tags[at] = vacant
  if at < window { @tags[@entries.size + at] = vacant }
  @size -= 1
}

fn Table.grow(edit self, edit positions: [u32]) {
  proved require @entries.size < 1 << 32 and @is_listed_in(positions)
  claim @is_listed_in(positions)
  claim @keeps(positions, old self, old positions)
  claim @size == old @size and @entries.size == 2 * old @entries.size

  // Moving each run of entries from its start keeps the lower indexes first on every lookup's way.
  // Position 0 may be in the middle of a run that goes round the table's end.
  start = @first_vacancy(0)
  var larger = Table<n>.new(2 * @entries.size)
  for step in 0..@entries.size {
    invariant larger.entries.size == 2 * @entries.size
    invariant larger.size == used_count_from(@tags[..@entries.size], start, step)
    invariant @has_moved_none_further(larger, old positions, start, step)

    // The entries before this step have moved, and no other position has changed.
    invariant every index, was_at in old positions {
      if @has(index, old positions) and distance(@entries.size, start, was_at) < step {
        larger.has(index, positions) and larger.entries[positions[index]] == @entries[was_at]
      } else {
        not larger.has(index, positions) and positions[index] == was_at
      }
    }

    at = @wrap(start + step)
    if @tags[at] != vacant {
      proof @moves_in_order(larger, old positions, start, at)
      positions[@entries[at].index()] = larger.place(@entries[at])
    }
  }

  self = larger
}

// Puts an entry where `find` will come to it, and returns its position.
inline fn Table.place(edit self, entry: Entry<n>) -> u32 {
  spec home = wrapped(old @entries.size, entry.hash())

  proved require @size < 4 * @entries.size / 5
  proved require every at in 0..@entries.size {
    if @is_used(at) and is_reached(@tags, @entries.size, home, at) { @index_at(at) < entry.index() }
  }

  claim is_reached(old @tags, @entries.size, home, result)
  claim @size == old @size + 1 and @entries.size == old @entries.size
  claim @is_used(result) and not (old self).is_used(result) and @entries[result] == entry
  claim every other in 0..@entries.size {
    if other != result {
      @tags[other] == (old @tags)[other] and @entries[other] == (old @entries)[other]
    }
  }

  at = @first_vacancy(@wrap(entry.hash()))
  @entries[at] = entry
  @tags[at] = tag_of(entry.hash())
  if at < window { @tags[@entries.size + at] = tag_of(entry.hash()) }
  @size += 1
  u32(at)
}

// Returns the first vacant position from `home` on, going round the table's end if need be.
inline fn Table.first_vacancy(self, home: Size) -> Size {
  require home < @entries.size
  claim terminates
  claim result < @entries.size and @tags[result] == vacant
  claim is_reached(@tags, @entries.size, home, result)

  var start = home
  proof has_vacancy(@tags, @entries.size, home)
  while @tags_equal_to(vacant, start) == 0 {
    invariant is_reached(@tags, @entries.size, home, start)
    decreases @entries.size - distance(@entries.size, home, start)

    prove is_run(@tags, @entries.size, home, distance(@entries.size, home, start) + window)
    start = @wrap(start + window)
  }

  @wrap(start + @tags_equal_to(vacant, start).trailing_zeros())
}

// Returns the first position for a hash. It starts to fetch the first few entries from there, so
// that they're on their way while the tags are read.
inline fn Table.start_lookup(self, hash: u32) -> Size {
  home = @wrap(hash)
  @entries[home].bytes.prefetch(0)
  @entries[home].bytes.prefetch(cache_line)
  if n > cache_line / 2 { @entries[home].bytes.prefetch(2 * cache_line) }
  home
}

// Returns a bit for each position of the window that begins at `start`.
inline fn Table.tags_equal_to(self, tag: u8, start: Size) -> u16 {
  require start < @entries.size
  claim every offset in 0..window { has_bit(result, offset) == (@tags[start + offset] == tag) }
  claim every at in 0..@entries.size {
    if distance(@entries.size, start, at) < window {
      has_bit(result, distance(@entries.size, start, at)) == (@tags[at] == tag)
    }
  }

  masks.bitmask_x16(offset => @tags[start + offset] == tag)
}

// The capacity is a power of two.
inline fn Table.wrap(self, position: Size) -> Size {
  claim result == wrapped(@entries.size, position)

  position & (@entries.size - 1)
}

// Positions come from a hash's low bits, so the tag takes the high ones. It's never `vacant`.
fn tag_of(hash: u32) -> u8 { u8(hash >> 24) | 1 }
