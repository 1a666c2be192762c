// What it means for a table's entry to have a name.

part of interner

spec fn has_short(table: Table<cell.short_cell_size>, at: u32, name: [u8], hasher: Hasher) -> Bool {
  name.size <= cell.max_short_size
    and table.is_used(at)
    and table.cell(at) == ShortCell.of(name).bytes()
    and table.hash_at(at) == hasher.hash_short(ShortCell.of(name))
}

spec fn has_medium(
  table: Table<cell.medium_cell_size>,
  at: u32,
  name: [u8],
  hasher: Hasher,
) -> Bool {
  cell.max_short_size < name.size <= cell.max_medium_size
    and table.is_used(at)
    and table.cell(at) == cell.medium_cell(name)
    and table.hash_at(at) == hasher.hash_medium(name)
}

spec fn has_long(
  table: Table<cell.long_cell_size>,
  at: u32,
  name: [u8],
  hasher: Hasher,
  store: [u8],
) -> Bool {
  cell.max_medium_size < name.size <= store.size <= 1 << 48
    and table.is_used(at)
    and table.cell(at).load_le64(0) <= table.cell(at).load_le64(8) <= store.size
    and long_name(table.cell(at), store) == name
    and table.hash_at(at) == hasher.hash_long(name)
}

// Whether one long name ends in the store before another starts.
spec fn is_stored_before(table: Table<cell.long_cell_size>, first: u32, second: u32) -> Bool {
  table.is_used(first)
    and table.is_used(second)
    and table.cell(first).load_le64(8) <= table.cell(second).load_le64(0)
}

// Every byte in the store counts toward its limit.
proof fn store_is_counted(names: [List<u8>]) {
  claim names.flat_map(stored_bytes).size <= names.sum(counted_size)
}
