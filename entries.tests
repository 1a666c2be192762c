import random

fn cell_for(index: Int) -> [u8; 4] { u32(index).le_bytes() }

fn expect_all_are_found(hashes: [u32]) {
  var table = Table<4>.new(), positions = List<u32>()
  for index, hash in hashes {
    cell = cell_for(index)
    expect table.find(hash, other => other == cell) is none
    table.add(cell, hash, edit positions)
    expect 5 * table.size <= 4 * table.entries.size
    expect table.tags.last_items(window) == table.tags[..window]
  }

  expect table.size == hashes.size and positions.size == hashes.size
  for index, hash in hashes {
    cell = cell_for(index)
    expect table.find(hash, other => other == cell) == u32(index)
    expect (table.guess(hash, other => other == cell) else u32(index)) == u32(index)
    expect table.cell(positions[index]) == cell
  }
}

test "cells are found whatever their hashes are" (hashes: List<u32>) {
  expect_all_are_found(hashes)
}

test "a run of equal hashes survives growth, even if it wraps around the table's end" {
  hash: u32 = each(0, 0xffff_fff0, 0xffff_ffff)
  expect_all_are_found(List.filled(each(8, 9, 12, 13, 16, 17, 200), hash))
}

test "a cell with another hash is dismissed without being compared" {
  var table = Table<4>.new(), positions = List<u32>()

  // These all start at the same position.
  for index in 0..100 { table.add(cell_for(index), u32(index << 16), edit positions) }

  var comparisons = 0
  found = table.find(99 << 16, _ => {
    comparisons += 1
    true
  })

  expect found == 99 and comparisons == 1
  expect table.find(100 << 16, _ => true) is none
}

test "a guess finds nearly every cell, even in a table that's about to grow" {
  var rng = random.new(1), table = Table<4>.new(), positions = List<u32>()
  hashes = List.filled_by(4096 * 4 / 5, _ => u32.wrap(rng.next()))
  for index, hash in hashes { table.add(cell_for(index), hash, edit positions) }

  var hits = 0
  for index, hash in hashes {
    if table.guess(hash, cell => cell == cell_for(index)) == u32(index) { hits += 1 }
  }

  expect table.entries.size == 4096 and 100 * hits >= 95 * hashes.size
}

fn expect_removal_keeps_the_rest(hashes: [u32]) {
  var table = Table<4>.new(), positions = List<u32>()
  for index, hash in hashes { table.add(cell_for(index), hash, edit positions) }

  for kept in reverse 0..hashes.size {
    table.remove_last(edit positions)
    expect table.size == kept and positions.size == kept
    for index, hash in hashes {
      found = table.find(hash, cell => cell == cell_for(index))
      expect if index < kept { found == u32(index) } else { found is none }
    }
  }

  expect table.tags.all(tag => tag == vacant)
}

test "removing the last cell keeps the rest, whatever their hashes are" (hashes: List<u32>) {
  expect_removal_keeps_the_rest(hashes)
}

test "removing the last cell keeps the rest of a run that went round the table's end as it grew" {
  hash: u32 = each(0, 15, 0xffff_fff8, 0xffff_ffff)
  expect_removal_keeps_the_rest(List.filled(each(12, 13, 26, 60), hash))
}

test "removing the last cell keeps the rest when runs merge at the table's end" (seed: u64) {
  var rng = random.new(seed)
  hashes = List.filled_by(60, _ => u32.wrap(16 * rng.below(8) + rng.between(-4, 2)))
  expect_removal_keeps_the_rest(hashes)
}
