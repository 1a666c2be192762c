fn numbered_cell(number: Int) -> Cell { Cell.short("{number}") }

fn expect_all_are_found(hashes: [u32]) {
  var table = Table.new()
  for number, hash in hashes {
    cell = numbered_cell(number)
    expect table.find(hash, other => other == cell) is none
    expect table.add(cell, hash) == u32(number)
    expect 2 * table.size() <= table.entries.size
  }

  expect table.size() == hashes.size
  for number, hash in hashes {
    cell = numbered_cell(number)
    expect table.find(hash, other => other == cell) == u32(number)
    expect table.cell(u32(number)) == cell
  }
}

test "cells are found whatever their hashes are" (hashes: List<u32>) {
  expect_all_are_found(hashes)
}

test "a run of equal hashes survives growth, even if it wraps around the table's end" {
  hash: u32 = each(0, 0xffff_fff0, 0xffff_ffff)
  expect_all_are_found(List.filled(each(8, 9, 16, 17, 200), hash))
}

test "a cell with another hash is dismissed without being compared" {
  var table = Table.new()

  // These all start at the same position.
  for number in 0..100 { _ = table.add(numbered_cell(number), u32(number << 16)) }

  var comparisons = 0
  found = table.find(99 << 16, _ => {
    comparisons += 1
    true
  })

  expect found == 99 and comparisons == 1
  expect table.find(100 << 16, _ => true) is none
}
