// Reaching `max_names` and `max_store_size`.

import interner { Full, Interner }
import ./support/helpers { long_path, reads_back }

test "the limits are as high as they can be, unless they're given" {
  expect Interner().max_names == 1 << 31 and Interner().max_store_size == Size.max_items()
}

test "names of over 15 bytes count toward store_size, once each, wherever they're kept" {
  var names = Interner()
  for name in ["\\begin-crescendo", "\\breathe.gently", long_path, "\\begin-crescendo"] {
    _ = names.intern(name)
  }

  expect names.store_size() == 16 + 41
}

test "at its limit on names, it refuses new ones and still knows the old ones" {
  var names = Interner(max_names: 2)
  alto = names.intern("alto")
  crescendo = names.intern("\\begin-crescendo")
  expect names.intern(each("tenor", "\\begin-diminuendo")) fails :too_many_names(2)
  expect names.size() == 2 and names.store_size() == 16
  expect names.intern("alto") == alto and names.intern("\\begin-crescendo") == crescendo
  expect names.name(alto).utf8() == "alto" and names.name(crescendo).utf8() == "\\begin-crescendo"
}

test "max_store_size can be reached to the byte, and short names fit even then" {
  var names = Interner(max_store_size: 32)
  crescendo = names.intern("\\begin-crescendo")
  expect names.intern("\\begin-diminuendo") fails :store_full(32)
  expect names.find("\\begin-diminuendo") is none
  expect names.intern("\\begin-glissando").number == 1 and names.store_size() == 32
  expect names.intern("\\breathe.gently").number == 2
  expect names.name(crescendo).utf8() == "\\begin-crescendo"
}

test "a name that would pass both limits is refused for max_names" {
  var names = Interner(max_names: 1, max_store_size: 41)
  _ = names.intern(long_path)
  expect names.intern(long_path + "2") fails :too_many_names(1)
}

test "an interner with no room refuses even the empty name" {
  var names = Interner(max_names: 0)
  expect names.intern("") fails :too_many_names(0)
}

test "forgotten names count toward neither limit" {
  var names = Interner(max_names: 3, max_store_size: 57)
  expect names.intern("a".repeat(16)).number == 0
  mark = names.mark()
  expect names.intern("b".repeat(41)).number == 1
  expect names.intern("c".repeat(16)) fails :store_full(57)
  expect names.intern("x").number == 2
  expect names.intern("y") fails :too_many_names(3)

  expect names.roll_back(mark) == 2 and names.size() == 1 and names.store_size() == 16
  expect names.intern("d".repeat(42)) fails :store_full(57)
  expect names.intern("d".repeat(41)).number == 3 and names.intern("y").number == 4
  expect reads_back(names, 0, "a".repeat(16))
  expect reads_back(names, 3, "d".repeat(41)) and reads_back(names, 4, "y")
}

test "a refusal names the limit" {
  expect "{Full.too_many_names(2)}" == "no room for another name: max_names is 2"
  expect "{Full.store_full(32)}" == "no room for a name this long: max_store_size is 32"
  expect "{Full.out_of_numbers}" == "no room for another name: every symbol number has been used"
}
