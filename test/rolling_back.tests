// Marks and rolling back, as the interner's users see them.

import interner { Interner }
import sim
import tasks
import ./support/helpers { numbers, reads_back }

test "rolling back forgets the names that were stored after the mark, and skips their numbers" {
  var names = Interner()
  expect names.intern("\\clef").number == 0 and names.intern("alto").number == 1
  mark = names.mark()
  later = ["tenor", "alto", "bass"].map(name => names.intern(name))
  expect later.map(symbol => symbol.number) == [2, 1, 3]

  expect names.roll_back(mark) == 2 and names.size() == 2
  expect names.find("tenor") is none and names.find("alto") == later[1]
  expect later.map(symbol => names.holds(symbol)) == [false, true, false]
  expect names.symbol_at(2) is none and names.symbol_at(3) is none

  expect names.intern("bass").number == 4 and names.intern("tenor").number == 5
  expect names.size() == 4 and numbers(names) == [0, 1, 4, 5]
  sim.allow_panics(1)
  expect tasks.isolated(() => names.name(later[0]).size) fails tasks.StopReport { .. }
}

test "marks can be used repeatedly and in any order" {
  var names = Interner()
  expect names.intern("a").number == 0
  outer = names.mark()
  expect names.intern("b").number == 1
  inner = names.mark()
  expect names.intern("c").number == 2 and names.roll_back(inner) == 1
  expect names.intern("d").number == 3 and names.roll_back(outer) == 2
  expect names.intern("e").number == 4 and names.roll_back(inner) == 1
  expect names.find("b") is none
  expect names.roll_back(inner) == 0 and numbers(names) == [0]
}

test "a mark from before the first name forgets them all, whatever their sizes" {
  var names = Interner()
  mark = names.mark()
  expect names.roll_back(mark) == 0
  name = "a".repeat(each(0, 15, 16, 40, 41, 254, 255, 256, 65_536 + 41))
  expect names.intern(name).number == 0 and names.roll_back(mark) == 1
  expect names.size() == 0 and names.store_size() == 0 and names.find(name) is none
  expect names.intern(name).number == 1 and reads_back(names, 1, name)
}

test "later names reuse the room of forgotten ones" {
  var names = Interner()
  _ = names.intern("\\clef")
  mark = names.mark()
  for score in 0..20 {
    tokens = List.filled_by(200, at => "{score}/{at}".pad_end(6 + at % 100))
    allocated = sim.bytes_allocated(() => {
      for token in tokens { _ = names.intern(token) }
      names.roll_back(mark)
    })

    // The first score grows the tables, and the second is the first whose numbers follow a gap.
    expect (allocated == 0) == (score >= 2)
  }
}
