// The terms and lemmas for the proofs about a Table.

part of entries

// A power of two, whose positions fit in 32 bits.
spec fn is_capacity(capacity: Size) -> Bool {
  opaque

  claim if result { window <= capacity <= 1 << 32 }

  window <= capacity <= 1 << 32 and (capacity & (capacity - 1)) == 0
}

// What `Table.wrap` returns. These claims spare the other proofs from reasoning about bits.
spec fn wrapped(capacity: Size, position: Size) -> Int {
  opaque

  claim if is_capacity(capacity) { 0 <= result < capacity }
  claim if is_capacity(capacity) and position < capacity { result == position }
  claim if is_capacity(capacity) and capacity <= position < 2 * capacity {
    result == position - capacity
  }

  position & (capacity - 1)
}

// How many steps it is from one position to another, going round the table's end if need be.
spec fn distance(capacity: Int, from: Int, to: Int) -> Int {
  if from <= to { to - from } else { to - from + capacity }
}

spec fn used_count(tags: [u8]) -> Int { tags.count(tag => tag != vacant) }

// The count for the `length` positions that begin at `start`, going round the end if need be.
spec fn used_count_from(tags: [u8], start: Size, length: Size) -> Int {
  require start < tags.size, length <= tags.size

  if start + length <= tags.size {
    used_count(tags[start..start + length])
  } else {
    used_count(tags[start..]) + used_count(tags[..start + length - tags.size])
  }
}

// Whether a lookup for this hash comes to `passed` before it comes to `at`.
spec fn is_on_way(capacity: Size, hash: u32, passed: Int, at: Int) -> Bool {
  home = wrapped(capacity, hash)
  distance(capacity, home, passed) < distance(capacity, home, at)
}

// Whether there's no vacancy among the `length` positions that begin at `home`.
spec fn is_run(tags: [u8], capacity: Int, home: Int, length: Int) -> Bool {
  capacity <= tags.size and every at in 0..capacity {
    if distance(capacity, home, at) < length { tags[at] != vacant }
  }
}

// Whether a lookup that begins at `home` comes to no vacancy before `at`.
spec fn is_reached(tags: [u8], capacity: Int, home: Int, at: Int) -> Bool {
  is_run(tags, capacity, home, distance(capacity, home, at))
}

// A run can't go all the way round, which is why every search ends.
proof fn has_vacancy(tags: [u8], capacity: Int, home: Int) {
  require 0 <= home < capacity <= tags.size, used_count(tags[..capacity]) < capacity
  claim not is_run(tags, capacity, home, capacity)
}

// Once a search comes to a vacancy, `length` positions after `start`, no entry further on has its
// hash.
proof fn Table.vacancy_ends_search(self, hash: u32, start: Size, length: Size) {
  spec capacity = @entries.size
  spec home = wrapped(capacity, hash)

  require start < capacity, length < window
  require @tags[wrapped(capacity, start + length)] == vacant

  claim every at in 0..capacity {
    if @has_hash(at, hash) {
      distance(capacity, home, at) < distance(capacity, home, start)
        or distance(capacity, start, at) < length
    }
  }
}

// Takes a position in a table of twice this capacity to the same place in its first half.
spec fn folded(capacity: Int, position: Int) -> Int {
  if position < capacity { position } else { position - capacity }
}

proof fn home_folds_back(capacity: Size, hash: u32) {
  require is_capacity(capacity), is_capacity(2 * capacity)
  claim folded(capacity, wrapped(2 * capacity, hash)) == wrapped(capacity, hash)
}

// Whether each entry of `larger` came from the `length` positions here that begin at `start`, and
// is no further on in its half of `larger` than it was here.
spec fn Table.has_moved_none_further(
  self,
  larger: Table<n>,
  positions: [u32],
  start: Size,
  length: Int,
) -> Bool {
  capacity = @entries.size
  every to in 0..larger.entries.size {
    if larger.is_used(to) {
      @has(larger.index_at(to), positions)
        and distance(capacity, start, folded(capacity, to))
          <= distance(capacity, start, positions[larger.index_at(to)])
        and distance(capacity, start, positions[larger.index_at(to)]) < length
    }
  }
}

// Why growing keeps the lower indexes first. In `larger`, the entry from `at` will find a vacancy
// no further on than it was. So whatever it passes there was on its way here too.
proof fn Table.moves_in_order(self, larger: Table<n>, positions: [u32], start: Size, at: Size) {
  spec capacity = @entries.size

  require larger.entries.size == 2 * capacity
  require start < capacity, not @is_used(start), @is_used(at)
  require @has_moved_none_further(larger, positions, start, distance(capacity, start, at))

  spec home = wrapped(capacity, @hash_at(at))
  spec new_home = wrapped(2 * capacity, @hash_at(at))

  claim every to in 0..2 * capacity {
    if is_reached(larger.tags, 2 * capacity, new_home, to) {
      distance(capacity, start, folded(capacity, to)) <= distance(capacity, start, at)
        and (if larger.is_used(to) { larger.index_at(to) < @index_at(at) })
    }
  }

  home_folds_back(capacity, @hash_at(at))
  spec length = distance(capacity, home, at)
  prove distance(capacity, start, home) + length == distance(capacity, start, at)

  spec vacancy = folded(2 * capacity, new_home + length)

  // An entry that was this far on would have come from `at` or beyond, and none of those has moved.
  prove folded(capacity, vacancy) == at
  prove not larger.is_used(vacancy)
}
