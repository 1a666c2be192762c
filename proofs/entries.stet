// The terms and lemmas for the proofs about a Table.

part of entries

// A power of two, whose positions fit in 32 bits.
spec fn is_capacity(capacity: Size) -> Bool {
  opaque

  claim if result { window <= capacity <= 1 << 32 }

  window <= capacity <= 1 << 32 and (capacity & (capacity - 1)) == 0
}

// What `Table.wrap` returns. These claims spare the other proofs from reasoning about bits.
spec fn wrapped(capacity: Size, position: Size) -> Int {
  opaque

  claim if is_capacity(capacity) { 0 <= result < capacity }
  claim if is_capacity(capacity) and position < capacity { result == position }
  claim if is_capacity(capacity) and capacity <= position < 2 * capacity {
    result == position - capacity
  }

  position & (capacity - 1)
}

// The number of steps from one position to another, going round the table's end if need be.
spec fn distance(capacity: Int, from: Int, to: Int) -> Int {
  if from <= to { to - from } else { to - from + capacity }
}

spec fn used_count(tags: [u8]) -> Int { tags.count(tag => tag != vacant) }

// Whether there's no vacancy among the `length` positions that begin at `home`.
spec fn is_run(tags: [u8], capacity: Int, home: Int, length: Int) -> Bool {
  capacity <= tags.size and every at in 0..capacity {
    if distance(capacity, home, at) < length { tags[at] != vacant }
  }
}

// Whether a lookup that begins at `home` comes to no vacancy before `at`.
spec fn is_reached(tags: [u8], capacity: Int, home: Int, at: Int) -> Bool {
  is_run(tags, capacity, home, distance(capacity, home, at))
}

// A run can't go all the way round, which is why every search ends.
proof fn has_vacancy(tags: [u8], capacity: Int, home: Int) {
  require 0 <= home < capacity <= tags.size, used_count(tags[..capacity]) < capacity
  claim not is_run(tags, capacity, home, capacity)
}

// Once a search comes to a vacancy, `length` positions after `start`, no entry further on has its
// hash.
proof fn Table.vacancy_ends_search(self, hash: u32, start: Size, length: Size) {
  spec capacity = @entries.size
  spec home = wrapped(capacity, hash)

  require start < capacity, length < window
  require @tags[wrapped(capacity, start + length)] == vacant

  claim every at in 0..capacity {
    if @has_hash(at, hash) {
      distance(capacity, home, at) < distance(capacity, home, start)
        or distance(capacity, start, at) < length
    }
  }
}
