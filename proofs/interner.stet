// Where a name belongs, and what it means for a table's entry to have it.

part of interner

// The code sorts names by cell.stet's `is_short` and `is_medium`, and the claims by these. They're
// independent on purpose, so that a slip in either, or moving a cutoff, fails a proof.
spec fn belongs_in_shorts(size: Int) -> Bool { size <= 15 }
spec fn belongs_in_mediums(size: Int) -> Bool { 15 < size <= 40 }
spec fn belongs_in_longs(size: Int) -> Bool { size > 40 }

// What a name puts in the store.
spec fn stored_bytes(name: [u8]) -> [u8] {
  if belongs_in_longs(name.size) { name } else { [] }
}

spec fn has_short(table: Table<cell.short_cell_size>, at: u32, name: [u8], hasher: Hasher) -> Bool {
  belongs_in_shorts(name.size)
    and table.is_used(at)
    and table.cell(at) == ShortCell.of(name).bytes()
    and table.hash_at(at) == hasher.hash_short(ShortCell.of(name))
}

spec fn has_medium(
  table: Table<cell.medium_cell_size>,
  at: u32,
  name: [u8],
  hasher: Hasher,
) -> Bool {
  belongs_in_mediums(name.size)
    and table.is_used(at)
    and table.cell(at) == cell.medium_cell(name)
    and table.hash_at(at) == hasher.hash_medium(name)
}

spec fn has_long(
  table: Table<cell.long_cell_size>,
  at: u32,
  name: [u8],
  hasher: Hasher,
  store: [u8],
) -> Bool {
  belongs_in_longs(name.size)
    and name.size <= store.size <= 1 << 48
    and table.is_used(at)
    and table.cell(at).load_le64(0) <= table.cell(at).load_le64(8) <= store.size
    and long_name(table.cell(at), store) == name
    and table.hash_at(at) == hasher.hash_long(name)
}

// Whether one long name ends in the store before another starts.
spec fn is_stored_before(table: Table<cell.long_cell_size>, first: u32, second: u32) -> Bool {
  table.is_used(first)
    and table.is_used(second)
    and table.cell(first).load_le64(8) <= table.cell(second).load_le64(0)
}

// Every byte in the store counts toward its limit.
proof fn store_is_counted(names: [List<u8>]) {
  claim names.flat_map(stored_bytes).size <= names.sum(counted_size)
}
